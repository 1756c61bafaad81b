import cleancuts { Cut }
import ./lists { numbers }
import ./model { Lines, ties_and_model }
import ./notation { ties }

test "a clean cut repeats nothing" {
  gap = each(0, 2, 4)
  expect ties("+x ?x =t =t").cut_at(gap)
    == Cut { gap, carried: [], prepend_to_second: [], append_to_first: [] }
}

test "a definition is repeated along with those that it rests on" {
  expect ties("+a +unused +b,?a ?b ?b").cut_at(4)
    == Cut { gap: 4, carried: ["b"], prepend_to_second: [0, 2], append_to_first: [] }
}

test "a transaction that's cut is whole in both parts" {
  expect ties("+t =t - =t - =t").cut_at(3)
    == Cut { gap: 3, carried: ["t"], prepend_to_second: [0, 1], append_to_first: [3, 5] }
}

test "a forward reference repeats a later item" {
  expect ties("?f - +f").cut_at(1)
    == Cut { gap: 1, carried: ["f"], prepend_to_second: [], append_to_first: [2] }
}

test "a cut repeats exactly what each part needs from the other" (lines: Lines) {
  (found, model) = ties_and_model(lines)
  for gap in 0..=lines.size {
    cut = found.cut_at(gap)
    first = numbers(0, gap)
    second = numbers(gap, lines.size)
    expect cut.gap == gap and cut.carried == found.carried(gap)
    expect first + cut.append_to_first == model.with_needs(first)
    expect cut.prepend_to_second + second == model.with_needs(second)
  }
}
