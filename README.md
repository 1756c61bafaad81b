# cleancuts
This package splits a long log into files that each make sense alone, though the log's transactions
and definitions stretch across many lines. You say which keys each line introduces, uses or shares,
and it works out which lines go in each file. It works on any list, and never holds the lines or
writes the files itself.

It can also find where a list can be cut without separating related items, and say exactly which
keys would have to be carried across any other cut.

## Splitting a log into files
Add the package to a Stet project with `stet add PATH/TO/THIS/FOLDER local/cleancuts`. This program
splits a log into files of at most three lines:

```stet
import local/cleancuts { Keys, Ties }

const log = """
  define x
  transaction 7
  print x
  print x
  print x
  transaction 7
  """

// A print needs its definition, and a transaction's lines need each other.
fn keys_of(line: Str) -> Keys<Text> {
  match line.words().list() {
    ["define", name] => Keys { introduces: [name] }
    ["print", name] => Keys { uses: [name] }
    ["transaction", id] => Keys { shares: [id] }
    else => Keys {}
  }
}

fn main() {
  lines = log.lines()
  ties = Ties.of(lines, keys_of)

  // Each line counts as 1 toward the limit. To limit a file's bytes, give each line's size.
  sizes: List<Size> = List.filled(lines.size, 1)

  // A definition can be repeated wherever it's needed, but a transaction mustn't be.
  var once_only = List<Size>()
  for at, line in lines {
    if line.starts_with("transaction") { once_only.push(at) }
  }

  for number, file in ties.plan_split(limit: 3, sizes, once_only) {
    Console.print("File {number + 1}:")
    for at in file.items { Console.print("  {lines[at]}") }
  }
}
```

It repeats the definition, and moves the transaction whole to the file in which it ends:

```text
File 1:
  define x
  print x
  print x
File 2:
  define x
  print x
File 3:
  transaction 7
  transaction 7
```

If there's no way to keep within the limit, `plan_split` fails with `TooLarge`, which says why.
demo/main.stet is a longer example, which splits a log by its bytes and reports such a refusal.
Build it with `stet build demo/main.stet -o tmp/demo`, and run `tmp/demo`.

**Mark your transactions once-only,** as the example does. One that's left unmarked is repeated
whole in every file that owns any of its lines, which can make a plan huge. So can a running total,
as "Speed" explains.

## What's related
| An item that | Needs |
|-|-|
| `introduces` a key | The items that share it |
| `uses` a key | The item that introduces it, and those that share it |
| `shares` a key | The item that introduces it, and the others that share it |

Two items are related if either needs the other. A key can be any value that a Map's key can be, if
it can be copied and doesn't borrow. So use Text, and not Str.
- Introducing a key again starts it afresh, so ids and names can be reused.
- A mention before a key's first introduction refers to that introduction, so the key isn't missing.
- Within an item, uses come before introductions, and shares come after. So `x = x + 1` needs the
  earlier x.
- A key that's only used ties nothing together. `missing_keys()` lists those.

## How the files are chosen
`plan_split` takes a limit, each item's size, and the positions of the items that mustn't be
repeated, which marks them once-only. Sizes and the limit are from 0 to 2^56.
- **Once-only items are moved, and never repeated.** An item that needs one, directly or not, is
  once-only too. Those that are related, directly or through each other, form a group.
- **Every item has a place.** It's the position of its group's last item, or else its own.
- **Each File has a `stretch`** of the list, and owns the items whose places are in it. Its `items`
  are those, the header's and all that they need, and its `repeats` are the ones that it doesn't
  own, from earlier or later in the list. Both are in the list's order. Its `size` counts each item
  once, and may equal the limit.
- **The plan has the fewest files possible.** Of such plans, it's the one whose first cut carries
  the fewest keys, and of equals the latest, and then likewise for each later cut. An empty list has
  no files, and missing keys don't stop a plan.

### A header for every file
To put a few lines that never change in every file, such as a format version, give their positions
as the `header`. They count toward the limit, so there's nothing to add afterward. This test and
the later ones can go below the program above.

```stet
test "every file has the version" {
  lines = ["version 2", "define x", "print x", "print x", "idle"]
  ties = Ties.of(lines, keys_of)
  sizes: List<Size> = List.filled(lines.size, 1)
  files = ties.plan_split(limit: 3, sizes, header: [0])
  expect files.map(file => file.items) == [[0, 1, 2], [0, 1, 3], [0, 4]]
  expect files[2].repeats == [0]

  // The version leaves no room for "print x" and its definition in a file of two lines.
  expect ties.plan_split(limit: 2, sizes, header: [0]) fails cleancuts.TooLarge {
    place: 2,
    items: [0, 1, 2],
    ..,
  }
}
```

- **The header's items keep their places,** so one from later in the list isn't at the top of a
  file. They may be named in any order, or twice, and they add no keys to any cut.
- **A once-only item isn't repeated even for the header.** If the header has one, the whole list has
  to fit in one file. So keep marked items, and those that need them, out of the header.

### When there's no plan
The call then fails with `TooLarge`, which names the earliest `place` that doesn't fit with the
header. If the header is once-only, it names the place at which the one file goes over the limit,
even if a later place is too large by itself. Its `reason` is the first of these that's true there,
and its message says the same.

| `reason` | What's wrong | Its `items`, with all that they need, in order |
|-|-|-|
| `:header_too_large` | The header, with all that it needs, is over the limit by itself. | The header's and those of its `place`, which is 0 |
| `:place_too_large` | The place doesn't fit, even in a file of its own with the header. `has_header` says whether there is one. | The header's and the place's |
| `:once_only_header` | The header is once-only, and the list needs a second file. | The header's, the place's and the earlier places' |

If your library passes the refusal on to Python, it's named `TooLarge_` there.

### Files aren't a replay of the log
**Read each file afresh.** Replaying them in order, into one state, can bring back an old
definition. A file holds the definitions that its own items need, even if an earlier file has
replaced them. Say that a log defines x, opens a once-only transaction that uses x, defines x again,
prints it and ends the transaction. At three lines each, its files hold [0, 2, 3] and [0, 1, 4]. So
the log ends with the new x, but the files end with the old. That can happen with no marks too.

**A header's line stays in every file, even after it's replaced,** and doesn't bring its replacement
along. If the column names are the header and then change, later files have only the old names. So
leave them out of the header, and have each row use them. It then gets the names in force at that
row.

```stet
fn row_keys(line: Str) -> Keys<Text> {
  if line.starts_with("columns") { return Keys { introduces: ["columns"] } }
  Keys { uses: ["columns"] }
}

test "each row has the current column names" {
  lines = ["columns a", "1", "2", "columns a b", "3 4", "5 6", "7 8"]
  sizes: List<Size> = List.filled(lines.size, 1)
  files = Ties.of(lines, row_keys).plan_split(limit: 3, sizes)
  expect files.map(file => file.items) == [[0, 1, 2], [3, 4, 5], [3, 6]]
}
```

## Calls
Items are numbered from 0, and gap `g` is just before item `g`. A Span leaves out its `end`. A gap,
an item, a mark, a header or a selection that's outside the list is the caller's mistake, and
panics, but `wanted` may be past the end. Sizes that don't match the list in number panic too.

| Call | What it returns |
|-|-|
| `Ties.of(items, keys_of)` | The ties of a list. For one that isn't in memory, make a `Builder<K>.new()`, `add` each item's keys, and `finish` it. |
| `is_clean(gap)` | Whether a cut there separates no related items |
| `carried(gap)`, `live_count(gap)` | The keys that cross a gap, and how many there are |
| `plan_split(limit, sizes, once_only = [], header = [])` | The fewest Files that stand alone, hold the header and are within the limit |
| `pieces()` | The smallest self-contained pieces, as Spans |
| `widen(span)` | A selection, with its ends moved out to the nearest clean cuts |
| `with_needs(items)` | Some items and all that they need, without the items in between |
| `cut_at(gap)` | A Cut: its `gap`, its `carried` keys, and the items to `prepend_to_second` and `append_to_first` so that both parts stand alone |
| `best_gap(wanted, reach)` | The gap within reach that carries the fewest keys, then the nearest, then the earlier. It's never an end of the list, so it may be none. |
| `best_cut(wanted, reach)` | The Cut at that gap |
| `missing_keys()` | The keys that are used, but never introduced or shared |

A Cut's lists serve everything on one side, which is more than one of several files may need.

```stet
test "a short log's cuts" {
  lines = ["define x", "print x", "print x", "transaction 7", "idle", "transaction 7"]
  ties = Ties.of(lines, keys_of)
  expect ties.pieces().map(piece => (piece.start, piece.end)) == [(0, 3), (3, 6)]
  expect ties.carried(4) == ["7"]
  expect ties.best_gap(4, reach: 1) == 3

  // A cut before item 2 isn't clean, so the second file has to begin with "define x".
  expect ties.cut_at(2).prepend_to_second == [0]
}
```

### The `slow-guard` warning
`stet check` may give this warning where you pass marks, a header or a selection. It means that the
compiler can't tell that they're all in the list, so the call will check them first. That takes one
pass over the positions that you gave, and the call goes through those anyway. So it's safe to put
`// allow(slow-guard): the call reads them all anyway` on the line above the call.

## Speed
Building the Ties takes time and memory in proportion to the items and their keys, which is under a
second for a million items with a key or two each. After that, `best_gap` and `best_cut` look at
each gap in reach, and `missing_keys` at each key. The other calls, apart from `plan_split`, take
time that grows with the keys and items in their answers, and barely with the list. `with_needs` and
`cut_at` also step between the related items that they return, but just once from one to another,
however many keys tie them.

`plan_split` takes time that grows with the list and its keys, with the items in its files, repeats
included, and with the ties between the items of each file. That's under a second for a million
lines with few repeats, whether they go into ten files or a hundred thousand, and with or without a
header of a few lines. What the header needs is repeated in every file too.

**A plan can be huge if many lines each need a large part of the list.** Its files, and the time and
memory that they take, can then grow with the square of the list. There are two common causes:
- A long transaction that isn't marked is repeated whole in every file that owns any of its lines.
  Mark it once-only.
- Each line of a running total, such as "x = x + 1", needs all the earlier ones. With a limit of
  10,000, two totals that take turns for 20,000 lines make 10,001 files. If you mark them, each
  total goes whole into one file, and the plan is refused if one doesn't fit.

**Ties between repeated items cost time in every file that repeats them.** Say that 300 definitions
are repeated in 100,000 files. If each uses the one before, the plan takes about a second. If each
uses all those before, there are 45,000 ties in each file, and the same plan takes ten times as
long.

With a once-only header, a refusal's time grows only with the list and its keys. That's usually so
of other refusals too, however much a plan of the earlier places would repeat. It's under a second
for a million lines of running totals, or of long transactions and their uses, even if a thousand of
those take turns.

**Some refusals are still slow,** and may take as long as planning the earlier places would. It
happens when many lines each need a lot by more than one route, and their needs differ too much to
share a file with their neighbors'. A million lines like these can take many minutes:
- Transfers among thousands of accounts, where each line uses and introduces two balances.
- More than about a dozen totals of totals in turn, each like "x = x + 1" and then "y = y + x".
- As many long transactions in turn, if each is used both before it begins and while it's open, and
  leaves room in a file for only one use.

## What's proved
The proofs reach from the Keys that you pass to the answers that you get. They use the definition of
"needs" in relations.stet, those of groups, places and plans in splits.stet, and those of a right
File and a right refusal in terms.stet.
- A cut is called clean exactly when no relation crosses it.
- The pieces join back into the list. Each is between clean cuts, isn't empty and contains no clean
  cut.
- A carry list holds every key that crosses its cut, once, and no others, in the order of their
  first mentions. A key that's introduced again counts as a new one. `live_count` is its size.
- `widen` stops at the first clean cut on each side, and leaves an empty selection as it is.
- `with_needs` gives the smallest set that has the selection and all that it needs, in order.
- When a file is read afresh, its items need each other, by the same keys, exactly as they did in
  the whole list. That holds for each file of a plan, and for one made by `with_needs`. It also
  holds for the items between two cuts, with the first Cut's `prepend_to_second` before them and the
  second's `append_to_first` after them.
- With a Cut's repeated items, each part has all that it needs, and none of them could be left out.
- `best_gap` and `best_cut` choose as the table says, and find a gap whenever one is in reach.
- A plan's stretches are consecutive, cover the list and aren't empty. Each file holds its own
  items, the header's and all that they need, and nothing else. Its repeats and size are right, and
  it's within the limit.
- Every item is owned by exactly one file, and a once-only item appears in no other, whatever the
  header.
- No other way to cut the list into stretches that fit with the header gives fewer files. Of those
  that give as few, the plan's cuts are chosen as "How the files are chosen" says.
- A plan is refused only if none exists, or if each would repeat a once-only header. TooLarge has
  the place and exactly the items that "When there's no plan" says. Its reason is true of the list,
  and no earlier reason is true at that place.
- `missing_keys` has every key that's used but never introduced or shared, once, and no others, in
  the order of their first uses.
- Naming a key again in one of an item's lists changes none of these relations or orders.
- A call with no position outside the list, and a size for each item if it takes them, always
  answers or is refused as above. It doesn't panic or run forever. Each position in its answer is
  in the list.

Where the proofs stop:
- They're checked for Text and Int keys. Reading afresh and naming a key again are proved for Text.
- `Ties.of` calls your `keys_of`, which may fail, panic or never return. It's proved for a list of
  Keys, and a Builder for any Keys that you add.
- Reading afresh supposes that each item has the same Keys in its file as it had in the list. That
  may not be so if your `keys_of` goes by an item's position, or remembers earlier items.
- They cover TooLarge's fields, but not its message.
- They suppose that memory doesn't run out, and don't say how long a call takes.

## What's checked at run time
A call checks that each gap, item, mark, header or selection is in the list, and that there's a size
for each item. It panics otherwise, and tests show that for each call. The build also keeps some
checks of the package's own indexes and sums, which `stet add` counts as unproved guards. They can't
fail, since a call is proved to answer.

A program that says `must not panic` or `must only panic explicitly` can be released. Its release
proves those guards again, for its own type of key. It has to show that the positions that it passes
are in its list, and can look up those that it gets back with no test. `must not panic` covers its
`keys_of` too.

## What's only tested
- Keys of types other than Text and Int work as those do.
- `keys_of` is called once for each item, in order, and its failure reaches the caller.
- A refusal's message says what its `reason` does, and names the header if there is one.
- A program with either `must` line is released (test/careful_callers.sh).
- The demo and this page's examples run as shown (demo/main.tests and test/readme.sh).
- Items with thousands of keys don't slow a call (tests/speed_of_wide_items.tests).
- A refusal is quick, for mixes of totals and transactions (tests/speed_of_refusals.tests) and for
  lists of up to a million items (test/long_refusals.stet). Both set a limit on the time.
- A plan's time grows no faster than the ties in its files (tests/speed_of_plans.tests).
- The other calls work on a million items (test/long_lists.stet and test/long_plans.stet). Those
  scripts check the answers and print the times, but set no limit on them.

The tests also compare the calls with a slow version that looks at every pair of items, and builds a
file for every stretch.
