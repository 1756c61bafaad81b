// What README.md warns of, and the way round it that it shows.
import ./helpers { plan }

test "the last file may hold an old definition, though an earlier file has the new one" {
  expect plan("+x +t,?x +x ?x =t", 3, [1]).map(file => file.items) == [[0, 2, 3], [0, 1, 4]]
  expect plan("+x ?x,+y +x ?y", 3).map(file => file.items) == [[0, 1, 2], [0, 1, 3]]
}

test "a header's line stays in the later files, without the line that replaces it" {
  expect plan("+c - - +c - - -", 3, header: [0]).map(file => file.items)
    == [[0, 1, 2], [0, 3, 4], [0, 5, 6]]
}

test "rows that use the column names get the current ones, with no header" {
  expect plan("+c ?c ?c +c ?c ?c ?c", 3).map(file => file.items) == [[0, 1, 2], [3, 4, 5], [3, 6]]
}
