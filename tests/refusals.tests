// A refusal has to send its reader to the real cause.
import ./notation { ties }

fn message(list: Str, limit: Size, sizes: [Size], marks: [Size] = [], header: [Size] = []) -> Text {
  _ = ties(list).plan_split(limit, sizes, marks, header) catch refusal { return "{refusal}" }
  "not refused"
}

test "a header that's too large by itself is blamed, and not place 0" {
  words = "the header, with all that it needs, is over the limit by itself"
  expect message("- - -", 8, [1, 1, 9], header: [2]) == words
  expect message("=t =t =t - - -", 2, [1, 1, 1, 1, 1, 1], [0], header: [1]) == words
}

test "a once-only header is blamed for a list that needs a second file" {
  words = "the header is once-only, but the list needs a second file from place"
  expect message("- - - - -", 3, [1, 1, 1, 1, 1], [0], header: [0]) == "{words} 3"
  expect message("=t =t =t - - -", 4, [1, 1, 1, 1, 1, 1], [0], header: [1]) == "{words} 4"
}

test "a place that doesn't fit is blamed together with the header, if there is one" {
  expect message("- - - -", 8, [5, 1, 4, 1], header: [0])
    == "the items of place 2 and the header, with all that they need, are over the limit"
  expect message("- - -", 8, [1, 9, 1])
    == "the items of place 1, with all that they need, are over the limit"
}
