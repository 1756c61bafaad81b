import ./model { Lines, ties_and_model }
import ./notation { ties }

test "a use needs its introduction, and all that that needs" {
  expect ties("+a - +b,?a ?a ?b").with_needs([4]) == [0, 2, 4]
}

test "an introduction doesn't need its uses" { expect ties("+a ?a").with_needs([0]) == [0] }

test "any mention of a key needs all the items that share it" {
  expect ties("+f =f - =f ?f").with_needs([each(0, 1, 3)]) == [0, 1, 3]
  expect ties("+f =f - =f ?f").with_needs([4]) == [0, 1, 3, 4]
}

test "a use needs only the introduction that it refers to" {
  expect ties("+x +x ?x +x").with_needs([2]) == [1, 2]
  expect ties("?x +x +x").with_needs([0]) == [0, 1]
}

test "items may need each other" {
  expect ties("+even,?odd - +odd,?even").with_needs([0]) == [0, 2]
}

test "a selection may be empty, out of order or have repeats" {
  expect ties("+a ?a -").with_needs([]).is_empty()
  expect ties("+a ?a -").with_needs([2, 1, 2]) == [0, 1, 2]
}

test "a selection gets all that it needs and nothing else" (lines: Lines, picks: List<u8>) {
  (found, model) = ties_and_model(lines)
  for item in 0..lines.size { expect found.with_needs([item]) == model.with_needs([item]) }
  if lines.is_empty() { return }
  selection: List<Size> = picks.map(pick => Int(pick) % lines.size)
  expect found.with_needs(selection) == model.with_needs(selection)
}
