import cleancuts { TooLarge }
import ./helpers { file, plan }
import ./lists { numbers }
import ./model { Lines, needs_afresh, needs_in_list }
import ./notation { ties }
import ./plan_model { outcome }
import ./requests { Picks, Request }

const largest = 1 << 56

test "a file may be exactly at the limit, and its repeats count" {
  expect ties("+x ?x ?x ?x -").plan_split(21, [10, 4, 4, 4, 7])
    == [file(0, 3, [0, 1, 2], [], 18), file(3, 5, [0, 3, 4], [0], 21)]
}

test "a refusal names the earliest place that doesn't fit, and what it needs" {
  expect ties("+x ?x ?x ?x -").plan_split(13, [10, 4, 4, 4, 7]) fails TooLarge {
    reason: :place_too_large,
    place: 1,
    items: [0, 1],
    has_header: false,
  }
}

test "a line that's over the limit by itself is refused" {
  expect ties("- - -").plan_split(8, [1, 9, 1]) fails TooLarge {
    reason: :place_too_large,
    place: 1,
    items: [1],
    has_header: false,
  }
}

test "a refusal can be printed" {
  refusal = TooLarge { reason: :place_too_large, place: 1, items: [0, 1], has_header: false }
  expect "{refusal}" == "the items of place 1, with all that they need, are over the limit"
}

test "an item that's needed by two routes counts once" {
  found = ties("+a ?a,+b ?a,+c ?b,?c -")
  expect found.plan_split(8, [5, 1, 1, 1, 1])
    == [file(0, 4, [0, 1, 2, 3], [], 8), file(4, 5, [4], [], 1)]
  expect found.plan_split(7, [5, 1, 1, 1, 1]) fails TooLarge {
    reason: :place_too_large,
    place: 3,
    items: [0, 1, 2, 3],
    has_header: false,
  }
}

test "a clean cut wins over a fuller first file" {
  expect plan("- - +x ?x ?x -", 4) == [file(0, 2, [0, 1], [], 2), file(2, 6, [2, 3, 4, 5], [], 4)]
}

test "of cuts that carry as many keys, the latest wins" {
  expect plan("- - - - -", 3) == [file(0, 3, [0, 1, 2], [], 3), file(3, 5, [3, 4], [], 2)]
}

test "a clean cut isn't worth an extra file" {
  expect plan("- +x ?x ?x ?x", 3) == [file(0, 3, [0, 1, 2], [], 3), file(3, 5, [1, 3, 4], [1], 3)]
}

test "a repeat may come from later in the list" {
  expect plan("=a - - =a", 3) == [file(0, 2, [0, 1, 3], [3], 3), file(2, 4, [0, 2, 3], [0], 3)]
}

test "only the introduction in force is repeated, and a missing key doesn't stop a plan" {
  expect plan("+x ?x +x ?x ?x ?q", 2) == [
    file(0, 2, [0, 1], [], 2),
    file(2, 4, [2, 3], [], 2),
    file(4, 5, [2, 4], [2], 2),
    file(5, 6, [5], [], 1),
  ]
}

test "an empty list has no files, and items of size 0 fit a limit of 0" {
  expect plan("", 0).is_empty()
  expect ties("- -").plan_split(0, [0, 0]) == [file(0, 2, [0, 1], [], 0)]
}

test "the largest sizes don't overflow" {
  sizes: List<Size> = List.filled(1000, largest)
  expect ties("- ".repeat(1000)).plan_split(largest, sizes)
    == List.filled_by(1000, item => file(item, item + 1, [item], [], largest))

  expect outcome(ties("=a ".repeat(1000)), largest, sizes, []) == :refused(TooLarge {
    reason: :place_too_large,
    place: 0,
    items: numbers(0, 1000),
    has_header: false,
  })
}

test "a once-only transaction goes whole to the file in which it ends" {
  expect plan("=a - - =a", 3, [each(0, 3)])
    == [file(0, 3, [1, 2], [], 2), file(3, 4, [0, 3], [], 2)]
}

test "once-only transactions that overlap, or use the same definition, are moved separately" {
  expect plan("+x =a,?x =b,?x =a =c =b =c", 3, [1, 2, 4])
    == [file(0, 4, [0, 1, 3], [], 3), file(4, 6, [0, 2, 5], [0], 3), file(6, 7, [4, 6], [], 2)]
}

test "an item that needs a once-only item, even indirectly, is in its group" {
  expect plan("+x - ?x,+y - ?y", 3, [0])
    == [file(0, 4, [1, 3], [], 2), file(4, 5, [0, 2, 4], [], 3)]
  expect plan("+x - ?x,+y - ?y", 2, [0]) fails TooLarge {
    reason: :place_too_large,
    place: 4,
    items: [0, 2, 4],
    has_header: false,
  }
}

test "two once-only items are in one group if a third needs them both" {
  expect plan("+x ?x,?y - +y -", 2, [0, 3]) fails TooLarge {
    reason: :place_too_large,
    place: 3,
    items: [0, 1, 3],
    has_header: false,
  }
}

test "a refusal goes by a group's place, and not by where it starts" {
  expect ties("=a - =a").plan_split(1, [1, 2, 1], [0]) fails TooLarge {
    reason: :place_too_large,
    place: 1,
    items: [1],
    has_header: false,
  }
}

test "a moved group's keys count against a cut" {
  // Files of [0, 2] and [1, 3] would repeat nothing either, but the cut between them carries t.
  expect plan("- =t - =t", 3, [1]) == [file(0, 1, [0], [], 1), file(1, 4, [1, 2, 3], [], 3)]
}

test "marks may be out of order or have repeats" {
  expect plan("=a =b =a =b", 2, [3, 0, 3]) == [file(0, 3, [0, 2], [], 2), file(3, 4, [1, 3], [], 2)]
}

test "a plan is the best of all plans, at every limit" (
  lines: Lines,
  picks: Picks,
  marked: List<u8>,
) {
  request = Request.new(lines, picks, each([], marked), named: [])
  for limit in 0..=request.sizes.sum() {
    expect request.answer(limit) == request.model_answer(limit)
  }
}

test "no item is lost or replayed twice, and each file reads as it did in the list" (
  lines: Lines,
  picks: Picks,
  marked: List<u8>,
  named: List<u8>,
) {
  request = Request.new(lines, picks, marked, each([], named))
  Request { model, sizes, marks, header, .. } = request
  for limit in 0..=sizes.sum() {
    :planned(files) = request.answer(limit) else continue
    for item in 0..lines.size {
      holders = files.filter(part => part.items.has(item))
      expect holders.count(holder => not holder.repeats.has(item)) == 1
      if model.with_needs([item]).any(needed => marks.has(needed)) { expect holders.size == 1 }
    }

    for held in files.map(part => part.items) {
      expect header.all(item => held.has(item))
      expect held.sum(item => sizes[item]) <= limit
      expect needs_afresh(lines, held) == needs_in_list(model, held)
    }
  }
}
