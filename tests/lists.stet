// Makes lists for the tests and for the scripts in test/, which can't import a .tests file.
import cleancuts { Builder, Keys, Ties }

// The numbers in `start..end`.
pub fn numbers(start: Size, end: Size) -> List<Size> { List.filled_by(end - start, n => start + n) }

// Sizes for this many items, each of them 1.
pub fn ones(count: Size) -> List<Size> { List.filled(count, 1) }

// The ties of this many items, whose keys go by their positions.
pub fn ties_of<K: Key + Copy + Owned>(count: Size, keys_of: fn(Int) -> Keys<K>) -> Ties<K> {
  var builder = Builder<K>.new()
  for item in 0..count { builder.add(keys_of(item)) }
  builder.finish()
}

// A hundred tables, and then transactions of four lines, with five open at a time.
pub fn busy_log(count: Size) -> Ties<Text> {
  ties_of(count, item => {
    if item < 100 { return Keys { introduces: ["table {item}"] } }
    id = item / 20 * 5 + item % 5
    Keys { uses: ["table {id % 100}"], shares: ["transaction {id}"] }
  })
}

pub fn one_transaction(count: Size) -> Ties<Text> { ties_of(count, _ => Keys { shares: ["all"] }) }

// The even lines are one transaction, and the odd ones are blank.
pub fn transaction_among_blanks(count: Size) -> Ties<Text> {
  ties_of(count, item => if item % 2 == 0 { Keys { shares: ["all"] } } else { Keys {} })
}

// Every line is "x = x + 1".
pub fn chain_of_definitions(count: Size) -> Ties<Text> {
  ties_of(count, _ => Keys { uses: ["x"], introduces: ["x"] })
}

// The first line defines `count` names, and each of the others uses the same one.
pub fn wide_first_line(count: Size) -> Ties<Text> {
  ties_of(count, item => {
    if item > 0 { return Keys { uses: ["name 7"] } }
    Keys { introduces: List.filled_by(count, n => "name {n}") }
  })
}

// Each definition uses the `reach` before it, and every later line uses the last.
pub fn definitions_and_uses(definitions: Size, reach: Size, uses: Size) -> Ties<Int> {
  ties_of(definitions + uses, item => {
    if item >= definitions { return Keys<Int> { uses: [definitions - 1] } }
    Keys<Int> { introduces: [item], uses: List.filled_by(min(reach, item), n => item - 1 - n) }
  })
}
