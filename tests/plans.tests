// Plans that are made. Those with a header are in headers.tests, and refusals in refusals.tests.
import ./helpers { file, largest, plan }
import ./model { Lines, needs_afresh, needs_in_list }
import ./notation { ties }
import ./requests { Picks, Request }

test "a file may be exactly at the limit, and its repeats count" {
  expect ties("+x ?x ?x ?x -").plan_split(21, [10, 4, 4, 4, 7])
    == [file(0, 3, [0, 1, 2], [], 18), file(3, 5, [0, 3, 4], [0], 21)]
}

test "an item that's needed by two routes counts once" {
  expect ties("+a ?a,+b ?a,+c ?b,?c -").plan_split(8, [5, 1, 1, 1, 1])
    == [file(0, 4, [0, 1, 2, 3], [], 8), file(4, 5, [4], [], 1)]
}

test "a clean cut wins over a fuller first file" {
  expect plan("- - +x ?x ?x -", 4) == [file(0, 2, [0, 1], [], 2), file(2, 6, [2, 3, 4, 5], [], 4)]
}

test "of cuts that carry as many keys, the latest wins" {
  expect plan("- - - - -", 3) == [file(0, 3, [0, 1, 2], [], 3), file(3, 5, [3, 4], [], 2)]
}

test "a clean cut isn't worth an extra file" {
  expect plan("- +x ?x ?x ?x", 3) == [file(0, 3, [0, 1, 2], [], 3), file(3, 5, [1, 3, 4], [1], 3)]
}

test "a repeat may come from later in the list" {
  expect plan("=a - - =a", 3) == [file(0, 2, [0, 1, 3], [3], 3), file(2, 4, [0, 2, 3], [0], 3)]
}

test "only the introduction in force is repeated, and a missing key doesn't stop a plan" {
  expect plan("+x ?x +x ?x ?x ?q", 2) == [
    file(0, 2, [0, 1], [], 2),
    file(2, 4, [2, 3], [], 2),
    file(4, 5, [2, 4], [2], 2),
    file(5, 6, [5], [], 1),
  ]
}

test "an empty list has no files, and items of size 0 fit a limit of 0" {
  expect plan("", 0).is_empty()
  expect ties("- -").plan_split(0, [0, 0]) == [file(0, 2, [0, 1], [], 0)]
}

test "the largest sizes don't overflow" {
  sizes: List<Size> = List.filled(1000, largest)
  expect ties("- ".repeat(1000)).plan_split(largest, sizes)
    == List.filled_by(1000, item => file(item, item + 1, [item], [], largest))
}

test "a once-only transaction goes whole to the file in which it ends" {
  expect plan("=a - - =a", 3, [each(0, 3)])
    == [file(0, 3, [1, 2], [], 2), file(3, 4, [0, 3], [], 2)]
}

test "once-only transactions that overlap, or use the same definition, are moved separately" {
  expect plan("+x =a,?x =b,?x =a =c =b =c", 3, [1, 2, 4])
    == [file(0, 4, [0, 1, 3], [], 3), file(4, 6, [0, 2, 5], [0], 3), file(6, 7, [4, 6], [], 2)]
}

test "an item that needs a once-only item, even indirectly, is in its group" {
  expect plan("+x - ?x,+y - ?y", 3, [0])
    == [file(0, 4, [1, 3], [], 2), file(4, 5, [0, 2, 4], [], 3)]
}

test "a moved group's keys count against a cut" {
  // Files of [0, 2] and [1, 3] would repeat nothing either, but the cut between them carries t.
  expect plan("- =t - =t", 3, [1]) == [file(0, 1, [0], [], 1), file(1, 4, [1, 2, 3], [], 3)]
}

test "marks may be out of order or have repeats" {
  expect plan("=a =b =a =b", 2, [3, 0, 3]) == [file(0, 3, [0, 2], [], 2), file(3, 4, [1, 3], [], 2)]
}

test "a plan is the best of all plans, at every limit" (
  lines: Lines,
  picks: Picks,
  marked: List<u8>,
) {
  request = Request.new(lines, picks, each([], marked), named: [])
  for limit in 0..=request.sizes.sum() {
    expect request.answer(limit) == request.model_answer(limit)
  }
}

test "no item is lost or replayed twice, and each file reads as it did in the list" (
  lines: Lines,
  picks: Picks,
  marked: List<u8>,
  named: List<u8>,
) {
  request = Request.new(lines, picks, marked, each([], named))
  Request { model, sizes, marks, header, .. } = request
  for limit in 0..=sizes.sum() {
    :planned(files) = request.answer(limit) else continue
    for item in 0..lines.size {
      holders = files.filter(part => part.items.has(item))
      expect holders.count(holder => not holder.repeats.has(item)) == 1
      if model.with_needs([item]).any(needed => marks.has(needed)) { expect holders.size == 1 }
    }

    for held in files.map(part => part.items) {
      expect header.all(item => held.has(item))
      expect held.sum(item => sizes[item]) <= limit
      expect needs_afresh(lines, held) == needs_in_list(model, held)
    }
  }
}
