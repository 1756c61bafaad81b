import cleancuts { Span }
import ./model { Lines, ties_and_model }
import ./notation { ties }

fn pieces(list: Str) -> List<(Size, Size)> {
  ties(list).pieces().map(piece => (piece.start, piece.end))
}

test "an empty list has no pieces" { expect pieces("").is_empty() }

test "items that nothing ties are a piece each" {
  expect pieces("- +x ?y") == [(0, 1), (1, 2), (2, 3)]
}

test "relations that overlap make one piece, and ones that are next to each other don't" {
  expect pieces("=a =b =a - =b") == [(0, 5)]
  expect pieces("=a =a =b =b") == [(0, 2), (2, 4)]
}

test "a transaction whose start is lost joins the next that reuses its id, and no later one" {
  list = "=t - +t =t +t =t"
  expect pieces(list) == [(0, 4), (4, 6)]
  expect ties(list).missing_keys().is_empty()
  expect ties(list).with_needs([0]) == [0, 2, 3]
}

test "the pieces join back into the list, and none contains a clean cut" (lines: Lines) {
  (found, model) = ties_and_model(lines)
  pieces = found.pieces()
  expect pieces.flat_map(piece => copy lines[piece.start..piece.end]) == lines
  for piece in pieces {
    expect piece.start < piece.end and model.is_clean(piece.start) and model.is_clean(piece.end)
    for gap in piece.start + 1..piece.end { expect not model.is_clean(gap) }
  }
}

test "a selection is widened to the pieces that it touches" {
  found = ties("- =a =a =b - =b -")
  expect found.widen(Span { start: 2, end: 4 }) == Span { start: 1, end: 6 }
  expect found.widen(Span { start: 4, end: 5 }) == Span { start: 3, end: 6 }
  expect found.widen(Span { start: 1, end: 3 }) == Span { start: 1, end: 3 }
}

test "an empty selection isn't widened" {
  expect ties("=a =a").widen(Span { start: 1, end: 1 }) == Span { start: 1, end: 1 }
  expect ties("").widen(Span { start: 0, end: 0 }) == Span { start: 0, end: 0 }
}

test "widening stops at the first clean cut on each side" (lines: Lines) {
  (found, model) = ties_and_model(lines)
  is_clean = List.filled_by(lines.size + 1, gap => model.is_clean(gap))
  for start in 0..lines.size {
    for end in start + 1..=lines.size {
      var first = start, last = end
      while not is_clean[first] { first -= 1 }
      while not is_clean[last] { last += 1 }
      expect found.widen(Span { start, end }) == Span { start: first, end: last }
    }
  }
}
