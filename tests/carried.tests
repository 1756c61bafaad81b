import cleancuts { Keys, Ties }
import random
import ./model { Lines, ties_and_model }
import ./notation { ties }

test "nothing is carried across a clean cut" {
  expect ties("+x ?x +y ?y").carried(each(0, 2, 4)).is_empty()
  expect ties("").carried(0).is_empty()
}

test "a key isn't carried before its first mention or after its last" {
  found = ties("+x +y ?y =t ?x =t")
  expect found.carried(2) == ["x", "y"]
  expect found.carried(3) == ["x"]
  expect found.carried(5) == ["t"]
}

test "a key that's only used isn't carried" {
  expect ties("?print,+x ?print,?x").carried(1) == ["x"]
}

test "keys are carried in the order that they came to life" {
  expect ties("+b +a ?a,?b").carried(2) == ["b", "a"]
  expect ties("+b +a +b ?b,?a").carried(3) == ["a", "b"]
}

test "a carry list holds every key that crosses its cut, once, and no others" (lines: Lines) {
  (found, model) = ties_and_model(lines)
  for gap in 0..=lines.size {
    carried = found.carried(gap)
    expect Set.of(carried) == model.crossing(gap)
    expect carried.size == Set.of(carried).size
  }
}

test "a forward reference gives a key its place, and an item's uses come before the rest" {
  expect ties("?b +a +b ?a,?b").carried(3) == ["b", "a"]
  expect ties("=c,+b,?a +a,?b,?c").carried(1) == ["a", "b", "c"]
}

test "a carry list is in the order of its keys' first mentions" (lines: Lines) {
  (found, model) = ties_and_model(lines)
  for gap in 0..=lines.size { expect found.carried(gap) == model.carried(gap) }
}

// Generated lists have too few keys to fill the larger blocks of the search tree.
test "long-lived keys are found among many that have ended" {
  size = 600
  var rng = random.new(each(1, 2, 3))

  // Item n introduces key n, which is next used at ends[n].
  ends = List.filled_by(size, n => n + rng.below(if rng.below(20) == 0 { size } else { 4 }))
  keys = List.filled_by(size, n => n)
  found = Ties.of(keys, n => Keys { introduces: [n], uses: keys.filter(key => ends[key] == n) })
  for gap in 0..=size {
    expect found.carried(gap) == keys.filter(key => key < gap <= ends[key] < size)
  }
}
