import cleancuts { Builder, Keys, Ties }
import ./model { Lines, ties_and_model }
import ./notation { ties }

fn live_counts(list: Str) -> List<Int> {
  found = ties(list)
  List.filled_by(found.size + 1, gap => found.live_count(gap))
}

test "an empty list has one gap, which is clean" {
  expect live_counts("") == [0] and ties("").is_clean(0)
}

test "a key is live from its introduction to its last use" {
  expect live_counts("- +x - ?x ?x -") == [0, 0, 1, 1, 1, 0, 0]
  expect live_counts("+x +y ?x ?y") == [0, 1, 2, 1, 0]
}

test "items that share a key are related, and items that only use one aren't" {
  expect live_counts("=t - =t") == [0, 1, 1, 0]
  expect live_counts("?t - ?t") == [0, 0, 0, 0]
  expect live_counts("?t =t ?t") == [0, 1, 1, 0]
}

test "a key that's introduced again starts afresh" {
  expect live_counts("+t =t +t =t") == [0, 1, 0, 1, 0]
  expect live_counts("+t +t +t") == [0, 0, 0, 0]
}

test "a mention before any introduction refers to the first" {
  expect live_counts("?f - +f +f") == [0, 1, 1, 0, 0]
  expect live_counts("=f - +f +f") == [0, 1, 1, 0, 0]
}

test "an item uses a key's old meaning and shares its new one" {
  expect live_counts("+x +x,?x") == [0, 1, 0]
  expect live_counts("+x +x,=x =x") == [0, 0, 1, 0]
}

test "a key that an item names twice counts once" {
  expect live_counts("?x,?x +x,+x =x,=x") == [0, 1, 1, 0]
}

test "a builder takes items one at a time" {
  var builder = Builder<Int>.new()
  builder.add(Keys { introduces: [7] })
  builder.add(Keys { uses: [7] })
  builder.add(Keys {})
  found = builder.finish()
  expect found.size == 3 and not found.is_clean(1) and found.is_clean(2)
}

data NotANumber { word: Text }

test "a failure to read an item's keys reaches the caller" {
  expect Ties<Int>.of(["1", "x"], word => {
    Keys { shares: [word.to_int() else fail NotANumber { word }] }
  }) fails NotANumber { word: "x" }
}

test "keys_of is called once for each item, in order, so it can keep state" {
  var seen = List<Int>()
  _ = Ties<Int>.of([5, 3, 5, 9], item => {
    seen.push(item)
    Keys { shares: [item] }
  })

  expect seen == [5, 3, 5, 9]
}

test "a cut is clean exactly when no relation crosses it" (lines: Lines) {
  (found, model) = ties_and_model(lines)
  expect found.size == lines.size
  for gap in 0..=lines.size {
    expect found.is_clean(gap) == model.is_clean(gap)
    expect found.live_count(gap) == model.crossing(gap).size
  }
}
