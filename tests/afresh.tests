// These read a file as its user would, with no knowledge of the list that it came from. Leaving out
// an introduction, or repeating one, mustn't hand a mention to another.
import cleancuts { Ties }
import ./lists { numbers }
import ./model { Lines, keys_of, needs_afresh, needs_in_list, ties_and_model }
import ./notation { ties }

test "a file keeps the introductions that would otherwise be mistaken for each other" {
  // Without item 1, the first use would refer forward to item 3.
  expect ties("+x +x ?x +x ?x").with_needs([2, 4]) == [1, 2, 3, 4]
  expect ties("?x +x +x ?x").with_needs([0, 3]) == [0, 1, 2, 3]
}

test "a file between two cuts means the same when it's read alone" (lines: Lines, a: u8, b: u8) {
  (found, model) = ties_and_model(lines)
  start = Int(a) % (lines.size + 1)
  end = start + Int(b) % (lines.size + 1 - start)
  file =
    found.cut_at(start).prepend_to_second + numbers(start, end) + found.cut_at(end).append_to_first
  expect needs_afresh(lines, file) == needs_in_list(model, file)
}

test "any run of items, with its needs, means the same when it's read alone" (lines: Lines) {
  (found, model) = ties_and_model(lines)
  for start in 0..lines.size {
    for end in start + 1..=lines.size {
      file = found.with_needs(numbers(start, end))
      expect needs_afresh(lines, file) == needs_in_list(model, file)
    }
  }
}

test "scattered items, with their needs, mean the same when read alone" (lines: Lines, picks: u16) {
  (found, model) = ties_and_model(lines)
  file = found.with_needs(numbers(0, lines.size).filter(item => ((Int(picks) >> item) & 1) == 1))
  expect needs_afresh(lines, file) == needs_in_list(model, file)
}

test "a file misses no key that the whole list had" (lines: Lines) {
  whole = Ties.of(lines, keys_of)
  for item in 0..lines.size {
    alone = Ties.of(whole.with_needs([item]), at => keys_of(lines[at]))
    expect alone.missing_keys().all(name => whole.missing_keys().has(name))
  }
}
