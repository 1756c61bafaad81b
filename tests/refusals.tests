// A refusal has to send its reader to the real cause. The drawn tests in plans.tests and
// headers.tests compare every answer with the slow model's, so they cover refusals too.
import cleancuts { TooLarge }
import ./helpers { file, largest, plan }
import ./lists { numbers }
import ./model { Lines }
import ./notation { ties }
import ./plan_model { outcome, places_in }
import ./requests { Picks, Request }

test "a refusal names the earliest place that doesn't fit, and what it needs" {
  expect ties("+x ?x ?x ?x -").plan_split(13, [10, 4, 4, 4, 7]) fails TooLarge {
    reason: :place_too_large,
    place: 1,
    items: [0, 1],
    has_header: false,
  }
}

test "a line that's over the limit by itself is refused" {
  expect ties("- - -").plan_split(8, [1, 9, 1]) fails TooLarge {
    reason: :place_too_large,
    place: 1,
    items: [1],
    has_header: false,
  }
}

test "a refusal names an item once, though it's needed by two routes" {
  expect ties("+a ?a,+b ?a,+c ?b,?c -").plan_split(7, [5, 1, 1, 1, 1]) fails TooLarge {
    reason: :place_too_large,
    place: 3,
    items: [0, 1, 2, 3],
    has_header: false,
  }
}

test "twenty totals of totals in turn are refused at the first line that needs too much" {
  // There are more of these than the search for a refusal has loads for.
  round = List.filled_by(20, n => "?x{n},+x{n} ?y{n},?x{n},+y{n} ").join("")
  list = round.repeat(50)
  items: List<Size> = List.filled_by(62, n => n / 2 * 40 + n % 2)
  expect plan(list, 60) fails TooLarge(refusal)
    and refusal == TooLarge { reason: :place_too_large, place: 1201, items, has_header: false }
  expect plan(list, 99) fails TooLarge { reason: :place_too_large, place: 1961, .. }
  expect plan(list, 100).size == 649
}

test "a place of the largest sizes doesn't overflow" {
  sizes: List<Size> = List.filled(1000, largest)
  expect outcome(ties("=a ".repeat(1000)), largest, sizes, []) == :refused(TooLarge {
    reason: :place_too_large,
    place: 0,
    items: numbers(0, 1000),
    has_header: false,
  })
}

// With once-only items.

test "a refusal names a whole group, with the items that need it indirectly" {
  expect plan("+x - ?x,+y - ?y", 2, [0]) fails TooLarge {
    reason: :place_too_large,
    place: 4,
    items: [0, 2, 4],
    has_header: false,
  }
}

test "two once-only items are in one group if a third needs them both" {
  expect plan("+x ?x,?y - +y -", 2, [0, 3]) fails TooLarge {
    reason: :place_too_large,
    place: 3,
    items: [0, 1, 3],
    has_header: false,
  }
}

test "a refusal goes by a group's place, and not by where it starts" {
  expect ties("=a - =a").plan_split(1, [1, 2, 1], [0]) fails TooLarge {
    reason: :place_too_large,
    place: 1,
    items: [1],
    has_header: false,
  }
}

// With a header.

test "a refusal names the earliest place that doesn't fit with the header, and the items of both" {
  expect ties("- - - -").plan_split(8, [5, 1, 4, 1], header: [0]) fails TooLarge {
    reason: :place_too_large,
    place: 2,
    items: [0, 2],
    has_header: true,
  }

  expect ties("- - -").plan_split(8, [1, 1, 9], header: [2]) fails TooLarge {
    reason: :header_too_large,
    place: 0,
    items: [0, 2],
    has_header: true,
  }
}

test "a header that's too large by itself is refused at place 0, even if that has no items" {
  expect ties("=a =a -").plan_split(8, [1, 1, 9], [0], header: [2]) fails TooLarge {
    reason: :header_too_large,
    place: 0,
    items: [2],
    has_header: true,
  }
}

test "a header of the largest sizes doesn't overflow" {
  all = numbers(0, 1000)
  expect outcome(ties("- ".repeat(1000)), largest, List.filled(1000, largest), [], all)
    == :refused(TooLarge { reason: :header_too_large, place: 0, items: all, has_header: true })
}

// With a once-only header.

test "a header that's once-only and too large by itself is refused for its size" {
  expect plan("=t =t =t - - -", 2, [0], header: [1]) fails TooLarge {
    reason: :header_too_large,
    place: 0,
    items: [0, 1, 2],
    has_header: true,
  }
}

test "a header that's marked, or needs a marked item, is refused rather than repeated" {
  expect plan("- - - - -", 3, [0], header: [0]) fails TooLarge {
    reason: :once_only_header,
    place: 3,
    items: [0, 1, 2, 3],
    has_header: true,
  }

  expect plan("=t =t =t - - -", 4, [0], header: [1]) fails TooLarge {
    reason: :once_only_header,
    place: 4,
    items: [0, 1, 2, 3, 4],
    has_header: true,
  }

  expect plan("- - - +x ?x", 3, [3], header: [4]) fails TooLarge {
    reason: :once_only_header,
    place: 1,
    items: [0, 1, 3, 4],
    has_header: true,
  }
}

test "if a once-only header's file is full at a place that doesn't fit alone, the place is blamed" {
  expect ties("- - - -").plan_split(3, [1, 1, 9, 1], [0], header: [0]) fails TooLarge {
    reason: :place_too_large,
    place: 2,
    items: [0, 2],
    has_header: true,
  }
}

test "a once-only header is refused where its file is full, even if a later place is too large" {
  expect ties("- - - -").plan_split(2, [1, 1, 1, 2], [0], header: [0]) fails TooLarge {
    reason: :once_only_header,
    place: 2,
    items: [0, 1, 2],
    has_header: true,
  }

  expect ties("- - - - -").plan_split(3, [1, 1, 1, 1, 9], [0], header: [0]) fails TooLarge {
    reason: :once_only_header,
    place: 3,
    items: [0, 1, 2, 3],
    has_header: true,
  }
}

test "a once-only header's refusal leaves out an item that's moved past its place" {
  list = "- =t - - =t"
  expect plan(list, 2, [0, 1], header: [0]) fails TooLarge {
    reason: :once_only_header,
    place: 3,
    items: [0, 2, 3],
    has_header: true,
  }

  expect plan(list, 3, [0, 1], header: [0]) fails TooLarge {
    reason: :once_only_header,
    place: 4,
    items: [0, 1, 2, 3, 4],
    has_header: true,
  }

  expect plan(list, 5, [0, 1], header: [0]) == [file(0, 5, [0, 1, 2, 3, 4], [], 5)]
}

// Its message.

fn message(list: Str, limit: Size, sizes: [Size], marks: [Size] = [], header: [Size] = []) -> Text {
  _ = ties(list).plan_split(limit, sizes, marks, header) catch refusal { return "{refusal}" }
  "not refused"
}

test "a header that's too large by itself is blamed, and not place 0" {
  words = "the header, with all that it needs, is over the limit by itself"
  expect message("- - -", 8, [1, 1, 9], header: [2]) == words
  expect message("=t =t =t - - -", 2, [1, 1, 1, 1, 1, 1], [0], header: [1]) == words
}

test "a once-only header is blamed for a list that needs a second file" {
  words = "the header is once-only, but the list needs a second file from place"
  expect message("- - - - -", 3, [1, 1, 1, 1, 1], [0], header: [0]) == "{words} 3"
  expect message("=t =t =t - - -", 4, [1, 1, 1, 1, 1, 1], [0], header: [1]) == "{words} 4"
}

test "a place that doesn't fit is blamed together with the header, if there is one" {
  expect message("- - - -", 8, [5, 1, 4, 1], header: [0])
    == "the items of place 2 and the header, with all that they need, are over the limit"
  expect message("- - -", 8, [1, 9, 1])
    == "the items of place 1, with all that they need, are over the limit"
}

test "a refusal's message is the first of the three that's true of the list" (
  lines: Lines,
  picks: Picks,
  marked: List<u8>,
  named: List<u8>,
) {
  request = Request.new(lines, picks, each([], marked), each([], named))
  Request { model, sizes, marks, header, .. } = request
  places = places_in(model, marks)
  all = numbers(0, lines.size)
  for limit in 0..=sizes.sum() {
    :refused(refusal) = request.answer(limit) else continue
    place = refusal.place
    own = all.filter(item => places[item] == place)
    if model.with_needs(header).sum(item => sizes[item]) > limit {
      expect "{refusal}" == "the header, with all that it needs, is over the limit by itself"
    } else if model.with_needs(header + own).sum(item => sizes[item]) > limit {
      others = if header.is_empty() { "" } else { " and the header" }
      expect "{refusal}"
        == "the items of place {place}{others}, with all that they need, are over the limit"
    } else {
      expect model.with_needs(header).any(item => marks.has(item)) and sizes.sum() > limit
      expect "{refusal}"
        == "the header is once-only, but the list needs a second file from place {place}"
    }
  }
}
