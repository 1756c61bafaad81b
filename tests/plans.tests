import cleancuts { File, Span, TooLarge }
import ./model { Lines, ties_and_model }
import ./notation { ties }
import ./plan_model { best_plan, outcome }

const largest = 1 << 56

fn file(start: Size, end: Size, items: [Size], repeats: [Size], size: Size) -> File {
  File { stretch: Span { start, end }, items, repeats, size }
}

// Plans a list whose items all have size 1.
fn plan(list: Str, limit: Size) -> List<File> {
  found = ties(list)
  found.plan_split(limit, List.filled(found.size, 1))
}

test "a file may be exactly at the limit, and its repeats count" {
  expect ties("+x ?x ?x ?x -").plan_split(21, [10, 4, 4, 4, 7])
    == [file(0, 3, [0, 1, 2], [], 18), file(3, 5, [0, 3, 4], [0], 21)]
}

test "a refusal names the earliest place that doesn't fit, and what it needs" {
  expect ties("+x ?x ?x ?x -").plan_split(13, [10, 4, 4, 4, 7]) fails TooLarge {
    place: 1,
    items: [0, 1],
  }
}

test "a clean cut wins over a fuller first file" {
  expect plan("- - +x ?x ?x -", 4) == [file(0, 2, [0, 1], [], 2), file(2, 6, [2, 3, 4, 5], [], 4)]
}

test "of cuts that carry as many keys, the latest wins" {
  expect plan("- - - - -", 3) == [file(0, 3, [0, 1, 2], [], 3), file(3, 5, [3, 4], [], 2)]
}

test "a clean cut isn't worth an extra file" {
  expect plan("- +x ?x ?x ?x", 3) == [file(0, 3, [0, 1, 2], [], 3), file(3, 5, [1, 3, 4], [1], 3)]
}

test "a repeat may come from later in the list" {
  expect plan("=a - - =a", 3) == [file(0, 2, [0, 1, 3], [3], 3), file(2, 4, [0, 2, 3], [0], 3)]
}

test "only the introduction in force is repeated, and a missing key doesn't stop a plan" {
  expect plan("+x ?x +x ?x ?x ?q", 2) == [
    file(0, 2, [0, 1], [], 2),
    file(2, 4, [2, 3], [], 2),
    file(4, 5, [2, 4], [2], 2),
    file(5, 6, [5], [], 1),
  ]
}

test "an empty list has no files, and items of size 0 fit a limit of 0" {
  expect plan("", 0).is_empty()
  expect ties("- -").plan_split(0, [0, 0]) == [file(0, 2, [0, 1], [], 0)]
}

test "the largest sizes don't overflow" {
  sizes: List<Size> = List.filled(1000, largest)
  expect ties("- ".repeat(1000)).plan_split(largest, sizes)
    == List.filled_by(1000, item => file(item, item + 1, [item], [], largest))

  expect outcome(ties("=a ".repeat(1000)), largest, sizes)
    == :refused(TooLarge { place: 0, items: List.filled_by(1000, item => item) })
}

test "a plan is the best of all plans, at every limit" (lines: Lines, picks: [u8; 14]) {
  (found, model) = ties_and_model(lines)
  sizes: List<Size> = List.filled_by(lines.size, item => (Int(picks[item]) + 1) % 4)
  for limit in 0..=sizes.sum() {
    expect outcome(found, limit, sizes) == best_plan(model, limit, sizes)
  }
}
