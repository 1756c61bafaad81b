import cleancuts { Cut }
import ./model { Lines, Model, Need, ties_and_model }
import ./notation { ties }

fn numbers(start: Size, end: Size) -> List<Size> { List.filled_by(end - start, n => start + n) }

test "a clean cut repeats nothing" {
  gap = each(0, 2, 4)
  expect ties("+x ?x =t =t").cut_at(gap)
    == Cut { gap, carried: [], prepend_to_second: [], append_to_first: [] }
}

test "a definition is repeated along with those that it rests on" {
  expect ties("+a +unused +b,?a ?b ?b").cut_at(4)
    == Cut { gap: 4, carried: ["b"], prepend_to_second: [0, 2], append_to_first: [] }
}

test "a transaction that's cut is whole in both parts" {
  expect ties("+t =t - =t - =t").cut_at(3)
    == Cut { gap: 3, carried: ["t"], prepend_to_second: [0, 1], append_to_first: [3, 5] }
}

test "a forward reference repeats a later item" {
  expect ties("?f - +f").cut_at(1)
    == Cut { gap: 1, carried: ["f"], prepend_to_second: [], append_to_first: [2] }
}

test "a cut repeats exactly what each part needs from the other" (lines: Lines) {
  (found, model) = ties_and_model(lines)
  for gap in 0..=lines.size {
    cut = found.cut_at(gap)
    first = numbers(0, gap)
    second = numbers(gap, lines.size)
    expect cut.gap == gap and cut.carried == found.carried(gap)
    expect first + cut.append_to_first == model.with_needs(first)
    expect cut.prepend_to_second + second == model.with_needs(second)
  }
}

// This reads a file as its user would, with no knowledge of the list that it came from. A repeated
// introduction mustn't capture a use that belongs to another.
test "a file between two cuts means the same when it's read alone" (lines: Lines, a: u8, b: u8) {
  (found, model) = ties_and_model(lines)
  start = Int(a) % (lines.size + 1)
  end = start + Int(b) % (lines.size + 1 - start)
  file =
    found.cut_at(start).prepend_to_second + numbers(start, end) + found.cut_at(end).append_to_first
  alone = Model.new(file.map(item => lines[item]))
  expect alone.needs.map(need => Need { ..need, item: file[need.item], needed: file[need.needed] })
    == model.needs.filter(need => file.has(need.item))
}
