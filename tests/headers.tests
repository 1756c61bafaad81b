import cleancuts { TooLarge }
import ./helpers { file, plan }
import ./lists { numbers }
import ./model { Lines }
import ./notation { ties }
import ./plan_model { outcome }
import ./requests { Picks, Request }

test "every file holds the header, and it counts toward the limit" {
  expect plan("- - - - -", 3, header: [0])
    == [file(0, 3, [0, 1, 2], [], 3), file(3, 5, [0, 3, 4], [0], 3)]
  expect plan("- - - - -", 2, header: [0]) == [
    file(0, 2, [0, 1], [], 2),
    file(2, 3, [0, 2], [0], 2),
    file(3, 4, [0, 3], [0], 2),
    file(4, 5, [0, 4], [0], 2),
  ]
}

test "every file holds what the header needs" {
  expect plan("+x ?x - - -", 4, header: [1])
    == [file(0, 4, [0, 1, 2, 3], [], 4), file(4, 5, [0, 1, 4], [0, 1], 3)]
}

test "a header from later in the list keeps its place" {
  expect plan("- - - -", 3, header: [3])
    == [file(0, 2, [0, 1, 3], [3], 3), file(2, 4, [2, 3], [], 2)]
}

test "a header may need a later item" {
  expect plan("?x - - - +x", 3, header: [0]) == [
    file(0, 2, [0, 1, 4], [4], 3),
    file(2, 3, [0, 2, 4], [0, 4], 3),
    file(3, 5, [0, 3, 4], [0], 3),
  ]
}

test "a header that a file needs anyway counts once" {
  expect plan("+x ?x ?x ?x", 3, header: each([], [0]))
    == [file(0, 3, [0, 1, 2], [], 3), file(3, 4, [0, 3], [0], 2)]
}

test "a header may be out of order or have repeats" {
  expect plan("- - - - - -", 4, header: [3, 0, 3])
    == [file(0, 4, [0, 1, 2, 3], [], 4), file(4, 6, [0, 3, 4, 5], [0, 3], 4)]
}

test "a refusal names the earliest place that doesn't fit with the header, and the items of both" {
  expect ties("- - - -").plan_split(8, [5, 1, 4, 1], header: [0]) fails TooLarge {
    reason: :place_too_large,
    place: 2,
    items: [0, 2],
    has_header: true,
  }

  expect ties("- - -").plan_split(8, [1, 1, 9], header: [2]) fails TooLarge {
    reason: :header_too_large,
    place: 0,
    items: [0, 2],
    has_header: true,
  }
}

test "an empty list with an empty header has no files" { expect plan("", 0, header: []).is_empty() }

test "a header adds no keys to a cut" {
  // If the header carried x across every gap, gap 4 would be as good as gap 2, and later.
  expect plan("- - +x ?x ?x", 4, header: [2])
    == [file(0, 2, [0, 1, 2], [2], 3), file(2, 5, [2, 3, 4], [], 3)]
}

test "a once-only transaction may use the header, and is moved as usual" {
  expect plan("+x =a,?x - - =a", 3, [1], header: [0])
    == [file(0, 4, [0, 2, 3], [], 3), file(4, 5, [0, 1, 4], [0], 3)]
}

test "a header that's too large by itself is refused at place 0, even if that has no items" {
  expect ties("=a =a -").plan_split(8, [1, 1, 9], [0], header: [2]) fails TooLarge {
    reason: :header_too_large,
    place: 0,
    items: [2],
    has_header: true,
  }
}

test "a header that's once-only and too large by itself is refused for its size" {
  expect plan("=t =t =t - - -", 2, [0], header: [1]) fails TooLarge {
    reason: :header_too_large,
    place: 0,
    items: [0, 1, 2],
    has_header: true,
  }
}

test "a header of the largest sizes doesn't overflow" {
  largest = 1 << 56
  all = numbers(0, 1000)
  expect outcome(ties("- ".repeat(1000)), largest, List.filled(1000, largest), [], all)
    == :refused(TooLarge { reason: :header_too_large, place: 0, items: all, has_header: true })
}

test "a once-only header is planned as usual if the list fits in one file" {
  expect plan("+x ?x - -", 4, [0], header: [each(0, 1)]) == [file(0, 4, [0, 1, 2, 3], [], 4)]
  expect plan("- - - - -", 5, [0], header: [0]) == [file(0, 5, [0, 1, 2, 3, 4], [], 5)]
}

test "a header that's marked, or needs a marked item, is refused rather than repeated" {
  expect plan("- - - - -", 3, [0], header: [0]) fails TooLarge {
    reason: :once_only_header,
    place: 3,
    items: [0, 1, 2, 3],
    has_header: true,
  }

  expect plan("=t =t =t - - -", 4, [0], header: [1]) fails TooLarge {
    reason: :once_only_header,
    place: 4,
    items: [0, 1, 2, 3, 4],
    has_header: true,
  }

  expect plan("- - - +x ?x", 3, [3], header: [4]) fails TooLarge {
    reason: :once_only_header,
    place: 1,
    items: [0, 1, 3, 4],
    has_header: true,
  }
}

test "if a once-only header's file is full at a place that doesn't fit alone, the place is blamed" {
  expect ties("- - - -").plan_split(3, [1, 1, 9, 1], [0], header: [0]) fails TooLarge {
    reason: :place_too_large,
    place: 2,
    items: [0, 2],
    has_header: true,
  }
}

test "a once-only header is refused where its file is full, even if a later place is too large" {
  expect ties("- - - -").plan_split(2, [1, 1, 1, 2], [0], header: [0]) fails TooLarge {
    reason: :once_only_header,
    place: 2,
    items: [0, 1, 2],
    has_header: true,
  }

  expect ties("- - - - -").plan_split(3, [1, 1, 1, 1, 9], [0], header: [0]) fails TooLarge {
    reason: :once_only_header,
    place: 3,
    items: [0, 1, 2, 3],
    has_header: true,
  }
}

test "a plan with a header is the best of all plans, at every limit" (
  lines: Lines,
  picks: Picks,
  marked: List<u8>,
  named: List<u8>,
) {
  request = Request.new(lines, picks, each([], marked), named)
  for limit in 0..=request.sizes.sum() {
    expect request.answer(limit) == request.model_answer(limit)
  }
}
