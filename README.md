# cleancuts
Finds where a list can be divided without separating related items, and for other cuts says exactly
which keys would have to be carried across. Use it to split a long log into files that each make
sense alone, though its transactions and definitions stretch across many lines.

Add it to a Stet project with `stet add PATH/TO/THIS/FOLDER local/cleancuts`. Then say which keys
each item introduces, uses or shares:

```stet
import local/cleancuts { Keys, Span, Ties }

fn keys_of(line: Str) -> Keys<Text> {
  match line.words().list() {
    ["define", name] => Keys { introduces: [name] }
    ["print", name] => Keys { uses: [name] }
    ["transaction", id] => Keys { shares: [id] }
    else => Keys {}
  }
}

test "a short log" {
  log = ["define x", "print x", "print x", "transaction 7", "idle", "transaction 7"]
  ties = Ties.of(log, keys_of)
  expect ties.pieces() == [Span { start: 0, end: 3 }, Span { start: 3, end: 6 }]
  expect ties.carried(4) == ["7"]
  expect ties.best_gap(4, reach: 1) == 3

  // A cut before item 2 isn't clean, so the second file has to begin with "define x".
  expect ties.cut_at(2).prepend_to_second == [0]
}
```

demo/main.stet splits a log into several files. Build it with `stet build demo/main.stet -o tmp/demo`,
and run `tmp/demo`.

## What's related
| An item that | Needs |
|-|-|
| `introduces` a key | The items that share it |
| `uses` a key | The item that introduces it, and those that share it |
| `shares` a key | The item that introduces it, and the others that share it |

Two items are related if either needs the other. A key can be any value that a Map's key can be, if
it can be copied and doesn't borrow. So use Text, and not Str.
- Introducing a key again starts it afresh, so ids and names can be reused.
- A mention before a key's first introduction refers to that introduction, so the key isn't missing.
- Within an item, uses come before introductions, and shares come after. So `x = x + 1` needs the
  earlier x.
- A key that's only used ties nothing together. `missing_keys()` lists those.

## Calls
Items are numbered from 0, and gap `g` is just before item `g`. A Span leaves out its `end`. A gap,
an item or a selection that's outside the list is the caller's mistake, and panics, but `wanted` may
be past the end.

| Call | What it returns |
|-|-|
| `Ties.of(items, keys_of)` | The ties of a list. For one that isn't in memory, make a `Builder<K>.new()`, `add` each item's keys, and `finish` it. |
| `is_clean(gap)` | Whether a cut there separates no related items |
| `carried(gap)`, `live_count(gap)` | The keys that cross a gap, and how many there are |
| `pieces()` | The smallest self-contained pieces, as Spans |
| `widen(span)` | A selection, with its ends moved out to the nearest clean cuts |
| `with_needs(items)` | Some items and all that they need, without the items in between |
| `cut_at(gap)` | A Cut: its `gap`, its `carried` keys, and the items to `prepend_to_second` and `append_to_first` so that both parts stand alone |
| `best_gap(wanted, reach)` | The gap within reach that carries the fewest keys, then the nearest, then the earlier. It's never an end of the list, so it may be none. |
| `best_cut(wanted, reach)` | The Cut at that gap |
| `missing_keys()` | The keys that are used, but never introduced or shared |

To make several files, choose the gaps with `best_gap`, and pass each file's items to `with_needs`,
as the demo does. A Cut's lists serve everything on one side, which is more than one file may need.

Building takes time and memory in proportion to the items and their keys, under a second for a
million items with a key or two each. After that, `best_gap` and `best_cut` look at each gap in
reach, and `missing_keys` at each key. The other calls take time that grows with the keys and items
in their answers, and barely with the list. `with_needs` and `cut_at` also step between the related
items that they return, but just once from one to another, however many keys tie them.

## What's proved
relations.stet defines "needs" for the proofs, and they reach from the Keys that you pass to the
answers that you get.
- A cut is called clean exactly when no relation crosses it.
- The pieces join back into the list. Each is between clean cuts, isn't empty and contains no clean
  cut.
- A carry list holds every key that crosses its cut, once, and no others, in the order of their
  first mentions. A key that's introduced again counts as a new one. `live_count` is its size.
- `widen` stops at the first clean cut on each side, and leaves an empty selection as it is.
- `with_needs` gives the smallest set that has the selection and all that it needs, in order.
- A file made by `with_needs` means the same when it's read afresh: its items need each other, by
  the same keys, exactly as they did in the whole list. So does a file of the items between two
  cuts, with the first Cut's `prepend_to_second` and the second's `append_to_first`.
- With a Cut's repeated items, each part has all that it needs, and none of them could be left out.
- `best_gap` and `best_cut` choose as the table says, and find a gap whenever one is in reach.
- `missing_keys` has every key that's used but never introduced or shared, once, and no others, in
  the order of their first uses.
- Naming a key again in one of an item's lists changes none of these relations or orders.
- A call with no position outside the list always answers. It doesn't panic or run forever.

Where the proofs stop:
- They're checked for Text and Int keys. Reading afresh and naming a key again are proved for Text.
- `Ties.of` calls your `keys_of`, which may fail, panic or never return. It's proved for a list of
  Keys, and a Builder for any Keys that you add.
- They suppose that memory doesn't run out, and don't say how long a call takes.

## What's checked at run time
That a gap, an item or a selection is in the list. A call panics if it isn't, and tests show that
for each call. The build also keeps some checks of the package's own indexes and sums, which
`stet add` counts as unproved guards. They can't fail, since a call is proved to answer.

## What's only tested
- Keys of types other than Text and Int.
- That `keys_of` is called once for each item, in order, and that its failure reaches the caller.
- The demo.
- Speed, on six shapes of a million items (test/long_lists.stet), and on items with thousands of
  keys (tests/wide.tests).

The tests also compare the calls with a slow version that looks at every pair of items.
