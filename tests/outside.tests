// A position outside the list is the caller's mistake, so it has to panic and not get an answer.
import cleancuts { Span }
import sim
import tasks
import ./notation { ties }

fn panics(call: concurrent fn()) -> Bool {
  sim.allow_panics(1)
  tasks.isolated(call) catch stop { return stop.reason is :panic }
  false
}

const far = 1 << 56

test "a gap panics exactly when it's past the end" {
  found = ties(each("", "-", "+x ?x"))
  gap = each(found.size, found.size + 1, far)
  is_outside = gap > found.size
  expect panics(() => { _ = found.is_clean(gap) }) == is_outside
  expect panics(() => { _ = found.live_count(gap) }) == is_outside
  expect panics(() => { _ = found.carried(gap) }) == is_outside
  expect panics(() => { _ = found.cut_at(gap) }) == is_outside
}

test "an item past the last panics, wherever it is in a selection" {
  found = ties("+x ?x")
  item = each(1, 2, 3, far)
  is_outside = item > 1
  expect panics(() => { _ = found.with_needs([item]) }) == is_outside
  expect panics(() => { _ = found.with_needs([item, 0]) }) == is_outside
  expect panics(() => { _ = found.with_needs([0, item]) }) == is_outside
}

test "an empty list has no item 0" {
  found = ties("")
  expect panics(() => { _ = found.with_needs([0]) })
}

test "a selection that ends outside the list panics, even if it's empty" {
  found = ties(each("", "-", "+x ?x"))
  end = each(found.size, found.size + 1, far)
  start = each(0, end)
  expect panics(() => { _ = found.widen(Span { start, end }) }) == (end > found.size)
}

test "a selection that ends before it starts panics" {
  found = ties("- - -")
  start = each(1, 2)
  expect panics(() => { _ = found.widen(Span { start, end: 1 }) }) == (start > 1)
}

test "sizes that don't match the list in number panic" {
  found = ties(each("", "-", "+x ?x"))
  count = each(0..4)
  expect panics(() => { _ = found.plan_split(9, List.filled(count, 1)) }) == (count != found.size)
}

test "a mark past the last item panics, wherever it is among the marks" {
  found = ties("+x ?x")
  mark = each(1, 2, far)
  expect panics(() => { _ = found.plan_split(9, [1, 1], [mark, 0]) }) == (mark > 1)
  expect panics(() => { _ = found.plan_split(9, [1, 1], [0, mark]) }) == (mark > 1)
}

test "a header's item past the last panics, wherever it is in the header" {
  found = ties("- - -")
  item = each(2, 3, far)
  header: List<Size> = each([item], [item, 0], [0, item])
  expect panics(() => { _ = found.plan_split(9, [1, 1, 1], header: header) }) == (item > 2)
}

test "an empty list has no item 0 for a header" {
  found = ties("")
  expect panics(() => { _ = found.plan_split(9, [], header: [0]) })
}
