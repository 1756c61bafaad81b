// A call's time goes by its answer, however many other keys the items in that answer have.
import cleancuts { Cut, Keys, Span, Ties }
import ./helpers { within_cpu_time }
import ./model { Line, Lines, Name, keys_of, ties_and_model }

// This is time enough for a few items, but not for looking at `width` keys.
fn quickly(call: concurrent fn()) { within_cpu_time(200us, call) }

const width = 3000

// Its first line defines thousands of names, and the other two use just one of them.
fn log_with_wide_first_line() -> Ties<Int> {
  first = Keys<Int> { introduces: List.filled_by(width, name => name) }
  Ties.of([first, Keys { uses: [7] }, Keys { uses: [7] }], keys => keys)
}

test "a line's needs are found quickly, though the first line defines thousands of other names" {
  found = log_with_wide_first_line()
  quickly(() => { expect found.with_needs([2]) == [0, 2] })
}

test "a cut is described quickly, though the first line defines thousands of other names" {
  found = log_with_wide_first_line()
  cut = Cut<Int> { gap: 2, carried: [7], prepend_to_second: [0], append_to_first: [] }
  quickly(() => { expect found.cut_at(2) == cut })
}

// Wherever a line names `wide`, this names thousands of keys in its place. They all relate the same
// items as that name did.
fn widened(line: Line, wide: Name) -> Keys<(Name, Int)> {
  keys = keys_of(line)
  Keys {
    introduces: copies(keys.introduces, wide),
    uses: copies(keys.uses, wide),
    shares: copies(keys.shares, wide),
  }
}

fn copies(names: [Name], wide: Name) -> List<(Name, Int)> {
  Set.of(names)
    .keys()
    .flat_map(name => List.filled_by(if name == wide { width } else { 1 }, n => (name, n)))
}

test "no call is slowed by keys that aren't in its answer" (lines: Lines, wide: Name) {
  found = Ties.of(lines, line => widened(line, wide))
  (narrow, model) = ties_and_model(lines)
  quickly(() => { expect found.pieces() == narrow.pieces() })
  for item in 0..lines.size {
    needed = model.with_needs([item])
    quickly(() => { expect found.with_needs([item]) == needed })
    selection = Span { start: item, end: item + 1 }
    quickly(() => { expect found.widen(selection) == narrow.widen(selection) })
  }

  for gap in 0..=lines.size {
    quickly(() => { expect found.is_clean(gap) == narrow.is_clean(gap) })
    quickly(() => { _ = found.best_gap(gap, reach: 2) })

    // If the wide name crosses, its keys are in the answer.
    if model.crossing(gap).has(wide) { continue }
    cut = narrow.cut_at(gap)
    expected = Cut {
      gap,
      carried: cut.carried.map(name => (name, 0)),
      prepend_to_second: cut.prepend_to_second,
      append_to_first: cut.append_to_first,
    }

    quickly(() => { expect found.cut_at(gap) == expected })
  }
}
