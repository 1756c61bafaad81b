// A refusal has to send its reader to the real cause.
import cleancuts { TooLarge }
import ./helpers { file, plan }
import ./lists { numbers }
import ./model { Lines }
import ./notation { ties }
import ./plan_model { places_in }
import ./requests { Picks, Request }

fn message(list: Str, limit: Size, sizes: [Size], marks: [Size] = [], header: [Size] = []) -> Text {
  _ = ties(list).plan_split(limit, sizes, marks, header) catch refusal { return "{refusal}" }
  "not refused"
}

test "twenty totals of totals in turn are refused at the first line that needs too much" {
  // There are more of these than the search for a refusal has loads for.
  round = List.filled_by(20, n => "?x{n},+x{n} ?y{n},?x{n},+y{n} ").join("")
  list = round.repeat(50)
  items: List<Size> = List.filled_by(62, n => n / 2 * 40 + n % 2)
  expect plan(list, 60) fails TooLarge(refusal)
    and refusal == TooLarge { reason: :place_too_large, place: 1201, items, has_header: false }
  expect plan(list, 99) fails TooLarge { reason: :place_too_large, place: 1961, .. }
  expect plan(list, 100).size == 649
}

test "a once-only header's refusal leaves out an item that's moved past its place" {
  list = "- =t - - =t"
  expect plan(list, 2, [0, 1], header: [0]) fails TooLarge {
    reason: :once_only_header,
    place: 3,
    items: [0, 2, 3],
    has_header: true,
  }

  expect plan(list, 3, [0, 1], header: [0]) fails TooLarge {
    reason: :once_only_header,
    place: 4,
    items: [0, 1, 2, 3, 4],
    has_header: true,
  }

  expect plan(list, 5, [0, 1], header: [0]) == [file(0, 5, [0, 1, 2, 3, 4], [], 5)]
}

test "a header that's too large by itself is blamed, and not place 0" {
  words = "the header, with all that it needs, is over the limit by itself"
  expect message("- - -", 8, [1, 1, 9], header: [2]) == words
  expect message("=t =t =t - - -", 2, [1, 1, 1, 1, 1, 1], [0], header: [1]) == words
}

test "a once-only header is blamed for a list that needs a second file" {
  words = "the header is once-only, but the list needs a second file from place"
  expect message("- - - - -", 3, [1, 1, 1, 1, 1], [0], header: [0]) == "{words} 3"
  expect message("=t =t =t - - -", 4, [1, 1, 1, 1, 1, 1], [0], header: [1]) == "{words} 4"
}

test "a place that doesn't fit is blamed together with the header, if there is one" {
  expect message("- - - -", 8, [5, 1, 4, 1], header: [0])
    == "the items of place 2 and the header, with all that they need, are over the limit"
  expect message("- - -", 8, [1, 9, 1])
    == "the items of place 1, with all that they need, are over the limit"
}

test "a refusal's message is the first of the three that's true of the list" (
  lines: Lines,
  picks: Picks,
  marked: List<u8>,
  named: List<u8>,
) {
  request = Request.new(lines, picks, each([], marked), each([], named))
  Request { model, sizes, marks, header, .. } = request
  places = places_in(model, marks)
  all = numbers(0, lines.size)
  for limit in 0..=sizes.sum() {
    :refused(refusal) = request.answer(limit) else continue
    place = refusal.place
    own = all.filter(item => places[item] == place)
    if model.with_needs(header).sum(item => sizes[item]) > limit {
      expect "{refusal}" == "the header, with all that it needs, is over the limit by itself"
    } else if model.with_needs(header + own).sum(item => sizes[item]) > limit {
      others = if header.is_empty() { "" } else { " and the header" }
      expect "{refusal}"
        == "the items of place {place}{others}, with all that they need, are over the limit"
    } else {
      expect model.with_needs(header).any(item => marks.has(item)) and sizes.sum() > limit
      expect "{refusal}"
        == "the header is once-only, but the list needs a second file from place {place}"
    }
  }
}
