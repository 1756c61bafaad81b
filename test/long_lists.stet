// Runs every call on lists of a million items, in the shapes that would make a careless version
// take n * n steps or overflow its stack. It prints how long each took.
import cleancuts { Keys, Span }
import ./checks { Wrong, check, timed }
import /tests/lists { ties_of }

const size = 1_000_000

// One definition that every line uses, and transactions of ten lines.
fn log() {
  ties = ties_of(size, item => {
    if item == 0 { return Keys { introduces: ["schema"] } }
    Keys { uses: ["schema"], shares: ["transaction {item / 10}"] }
  })

  check("the log is one piece", ties.pieces() == [Span { start: 0, end: size }])
  check("no key is missing", ties.missing_keys().is_empty())
  for gap in 10..size {
    check("carry list", ties.carried(gap).size == if gap % 10 == 0 { 1 } else { 2 })
  }

  for gap in 1000..size by 1000 {
    cut = ties.best_cut(gap + 3, reach: 100) else fail Wrong { what: "no cut" }
    check("best cut", cut.gap == gap and cut.prepend_to_second == [0])
  }
}

fn unrelated_items() {
  ties = ties_of(size, item => Keys { introduces: ["name {item}"] })
  check("each item is a piece", ties.pieces().size == size)
  for start in 0..size {
    item = Span { start, end: start + 1 }
    check("an item stands alone", ties.widen(item) == item and ties.carried(start).is_empty())
    check("every cut is clean", ties.is_clean(start))
  }
}

fn one_transaction() {
  cut = lists.one_transaction(size).cut_at(size / 4)
  check("the earlier items", cut.prepend_to_second.size == size / 4)
  check("the later items", cut.append_to_first.size == size - size / 4)
}

fn chain_of_definitions() {
  ties = lists.chain_of_definitions(size)
  check("the last item needs them all", ties.with_needs([size - 1]).size == size)
}

fn nested_transactions() {
  ties = ties_of(size, item => Keys { shares: ["level {min(item, size - 1 - item)}"] })
  check("all are carried at the middle", ties.cut_at(size / 2).carried.size == size / 2)
  check("the best gap is the outermost", ties.best_gap(size / 2, reach: size) == 1)
  for _ in 0..100_000 {
    check("one is carried at the end", ties.carried(size - 1) == ["level 0"])
  }
}

fn wide_first_line() {
  ties = lists.wide_first_line(size)
  for item in 1..size {
    check("a line needs the first", ties.with_needs([item]) == [0, item])
    check("a cut repeats the first line", ties.cut_at(item).prepend_to_second == [0])
  }
}

fn main() {
  timed("a log", log)
  timed("unrelated items", unrelated_items)
  timed("one transaction", one_transaction)
  timed("a chain of definitions", chain_of_definitions)
  timed("nested transactions", nested_transactions)
  timed("a wide first line", wide_first_line)
}
