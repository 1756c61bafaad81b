import cleancuts { Cut }
import ./model { Lines, ties_and_model }
import ./notation { ties }

test "a farther cut wins if it carries fewer keys, but only within reach" {
  found = ties("+a +b - ?b ?a -")
  expect found.best_gap(3, reach: 0) == 3
  expect found.best_gap(3, reach: 1) == 4
  expect found.best_gap(3, reach: 2) == 5
}

test "of equal cuts the nearest wins, and then the earlier" {
  expect ties("- - - - -").best_gap(3, reach: 9) == 3
  expect ties("- =t =t -").best_gap(2, reach: 9) == 1
}

test "an end of the list is never chosen, though it's clean" {
  expect ties("=t =t").best_gap(each(0, 1, 2), reach: 9) == 1
  expect ties("=t =t").best_gap(each(0, 2), reach: 0) is none
  expect ties(each("", "-")).best_cut(0, reach: 9) is none
}

test "the wanted position and the reach may go far past the end" {
  far = 1 << 56
  expect ties("- - -").best_gap(far, reach: far) == 2
  expect ties("- - -").best_gap(far, reach: 5) is none
}

test "the best cut comes with the items to repeat" {
  expect ties("+a +b ?b ?a").best_cut(2, reach: 1)
    == Cut { gap: 1, carried: ["a"], prepend_to_second: [0], append_to_first: [] }
}

test "a cut's damage goes by its keys, and not by its repeats" {
  found = ties("=t =t =t,?a,?b +a,+b")
  expect found.best_cut(3, reach: 1)
    == Cut { gap: 2, carried: ["t"], prepend_to_second: [0, 1], append_to_first: [2, 3] }
  expect found.cut_at(3)
    == Cut { gap: 3, carried: ["a", "b"], prepend_to_second: [], append_to_first: [3] }
}

test "no cut within reach is less damaging" (lines: Lines) {
  (found, model) = ties_and_model(lines)
  counts = List.filled_by(lines.size + 1, gap => model.crossing(gap).size)
  gaps = List.filled_by(lines.size + 1, gap => gap).filter(gap => 0 < gap < lines.size)
  for wanted in 0..lines.size + 3 {
    for reach in [0, 1, 2, 5, 20] {
      in_reach = gaps.filter(gap => (gap - wanted).abs() <= reach)
      best = in_reach.sorted_by(gap => (counts[gap], (gap - wanted).abs(), gap))
      expect found.best_gap(wanted, reach) == best.first()
    }
  }
}
