import cleancuts { Keys, Span, Ties }
import ./model { Lines, Name, keys_of }
import ./notation { ties }

test "a key that an item introduces twice keeps its place in a carry list" {
  expect ties("+x,+y,+x ?x,?y").carried(1) == ["x", "y"]
  expect ties("?x +y +x,+x ?x,?y").carried(3) == ["x", "y"]
}

fn rewritten(keys: Keys<Name>, rewrite: fn([Name]) -> List<Name>) -> Keys<Name> {
  Keys {
    introduces: rewrite(keys.introduces),
    uses: rewrite(keys.uses),
    shares: rewrite(keys.shares),
  }
}

fn named_once(names: [Name]) -> List<Name> { Set.of(names).keys() }

// Few generated lists have repeats of their own, so this adds some, in another order.
fn named_again(names: [Name]) -> List<Name> { names + names.reversed() }

test "naming a key twice changes no answer" (lines: Lines) {
  once = Ties.of(lines, line => rewritten(keys_of(line), named_once))
  twice = Ties.of(lines, line => rewritten(keys_of(line), named_again))
  expect twice.pieces() == once.pieces() and twice.missing_keys() == once.missing_keys()
  for gap in 0..=lines.size {
    expect twice.is_clean(gap) == once.is_clean(gap)
    expect twice.live_count(gap) == once.live_count(gap)
    expect twice.carried(gap) == once.carried(gap)
    expect twice.cut_at(gap) == once.cut_at(gap)
    expect twice.best_cut(gap, reach: 2) == once.best_cut(gap, reach: 2)
  }

  for item in 0..lines.size {
    selection = Span { start: item, end: item + 1 }
    expect twice.widen(selection) == once.widen(selection)
    expect twice.with_needs([item]) == once.with_needs([item])
  }
}
