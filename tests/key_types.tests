// The proofs are for Text and Int keys, so these try other kinds.
import cleancuts { Cut, Keys, Span, Ties }

data Id { table: Text, row: Int }
type Tree = leaf(Int) | branch(List<Tree>)

fn are_told_apart<K: Key + Copy + Owned>(a: K, b: K) -> Bool {
  items: List<Keys<K>> = [Keys { introduces: [a] }, Keys { uses: [a, b] }, Keys { uses: [b] }]
  found = Ties.of(items, keys => keys)
  found.pieces() == [Span { start: 0, end: 2 }, Span { start: 2, end: 3 }]
    and found.cut_at(1) == Cut { gap: 1, carried: [a], prepend_to_second: [0], append_to_first: [] }
    and found.missing_keys() == [b]
}

test "a key may be a record, a tuple, a list, an optional or a tree" {
  expect are_told_apart(Id { table: "a", row: 1 }, Id { table: "a", row: 2 })
  expect are_told_apart<(Text, Text)>(("ab", ""), ("a", "b"))
  expect are_told_apart<List<u8>>([], [0])
  expect are_told_apart<Int?>(none, 0)
  expect are_told_apart<Tree>(:leaf(1), :branch([:leaf(1)]))
}
