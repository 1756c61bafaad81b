// Plans that are made with a header.
import ./helpers { file, plan }
import ./model { Lines }
import ./requests { Picks, Request }

test "every file holds the header, and it counts toward the limit" {
  expect plan("- - - - -", 3, header: [0])
    == [file(0, 3, [0, 1, 2], [], 3), file(3, 5, [0, 3, 4], [0], 3)]
  expect plan("- - - - -", 2, header: [0]) == [
    file(0, 2, [0, 1], [], 2),
    file(2, 3, [0, 2], [0], 2),
    file(3, 4, [0, 3], [0], 2),
    file(4, 5, [0, 4], [0], 2),
  ]
}

test "every file holds what the header needs" {
  expect plan("+x ?x - - -", 4, header: [1])
    == [file(0, 4, [0, 1, 2, 3], [], 4), file(4, 5, [0, 1, 4], [0, 1], 3)]
}

test "a header from later in the list keeps its place" {
  expect plan("- - - -", 3, header: [3])
    == [file(0, 2, [0, 1, 3], [3], 3), file(2, 4, [2, 3], [], 2)]
}

test "a header may need a later item" {
  expect plan("?x - - - +x", 3, header: [0]) == [
    file(0, 2, [0, 1, 4], [4], 3),
    file(2, 3, [0, 2, 4], [0, 4], 3),
    file(3, 5, [0, 3, 4], [0], 3),
  ]
}

test "a header that a file needs anyway counts once" {
  expect plan("+x ?x ?x ?x", 3, header: each([], [0]))
    == [file(0, 3, [0, 1, 2], [], 3), file(3, 4, [0, 3], [0], 2)]
}

test "a header may be out of order or have repeats" {
  expect plan("- - - - - -", 4, header: [3, 0, 3])
    == [file(0, 4, [0, 1, 2, 3], [], 4), file(4, 6, [0, 3, 4, 5], [0, 3], 4)]
}

test "an empty list with an empty header has no files" { expect plan("", 0, header: []).is_empty() }

test "a header adds no keys to a cut" {
  // If the header carried x across every gap, gap 4 would be as good as gap 2, and later.
  expect plan("- - +x ?x ?x", 4, header: [2])
    == [file(0, 2, [0, 1, 2], [2], 3), file(2, 5, [2, 3, 4], [], 3)]
}

test "a once-only transaction may use the header, and is moved as usual" {
  expect plan("+x =a,?x - - =a", 3, [1], header: [0])
    == [file(0, 4, [0, 2, 3], [], 3), file(4, 5, [0, 1, 4], [0], 3)]
}

test "a once-only header is planned as usual if the list fits in one file" {
  expect plan("+x ?x - -", 4, [0], header: [each(0, 1)]) == [file(0, 4, [0, 1, 2, 3], [], 4)]
  expect plan("- - - - -", 5, [0], header: [0]) == [file(0, 5, [0, 1, 2, 3, 4], [], 5)]
}

test "a plan with a header is the best of all plans, at every limit" (
  lines: Lines,
  picks: Picks,
  marked: List<u8>,
  named: List<u8>,
) {
  request = Request.new(lines, picks, each([], marked), named)
  for limit in 0..=request.sizes.sum() {
    expect request.answer(limit) == request.model_answer(limit)
  }
}
