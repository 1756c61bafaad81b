// Runs every call on lists of a million items, in the shapes that would make a careless version
// take n * n steps or overflow its stack. It prints how long each took.
import cleancuts { Builder, Keys, Span, Ties }

const size = 1_000_000

data Wrong { what: Text }

fn check(what: Str, is_right: Bool) {
  if not is_right { fail Wrong { what } }
}

fn ties_of(keys_of: fn(Int) -> Keys<Text>) -> Ties<Text> {
  var builder = Builder<Text>.new()
  for item in 0..size { builder.add(keys_of(item)) }
  builder.finish()
}

// One definition that every line uses, and transactions of ten lines.
fn log() {
  ties = ties_of(item => {
    if item == 0 { return Keys { introduces: ["schema"] } }
    Keys { uses: ["schema"], shares: ["transaction {item / 10}"] }
  })

  check("the log is one piece", ties.pieces() == [Span { start: 0, end: size }])
  check("no key is missing", ties.missing_keys().is_empty())
  for gap in 10..size {
    check("carry list", ties.carried(gap).size == if gap % 10 == 0 { 1 } else { 2 })
  }

  for gap in 1000..size by 1000 {
    cut = ties.best_cut(gap + 3, reach: 100) else fail Wrong { what: "no cut" }
    check("best cut", cut.gap == gap and cut.prepend_to_second == [0])
  }
}

fn unrelated_items() {
  ties = ties_of(item => Keys { introduces: ["name {item}"] })
  check("each item is a piece", ties.pieces().size == size)
  for start in 0..size {
    item = Span { start, end: start + 1 }
    check("an item stands alone", ties.widen(item) == item and ties.carried(start).is_empty())
    check("every cut is clean", ties.is_clean(start))
  }
}

fn one_transaction() {
  cut = ties_of(_ => Keys { shares: ["all"] }).cut_at(size / 4)
  check("the earlier items", cut.prepend_to_second.size == size / 4)
  check("the later items", cut.append_to_first.size == size - size / 4)
}

fn chain_of_definitions() {
  ties = ties_of(_ => Keys { uses: ["x"], introduces: ["x"] })
  check("the last item needs them all", ties.with_needs([size - 1]).size == size)
}

fn nested_transactions() {
  ties = ties_of(item => Keys { shares: ["level {min(item, size - 1 - item)}"] })
  check("all are carried at the middle", ties.cut_at(size / 2).carried.size == size / 2)
  check("the best gap is the outermost", ties.best_gap(size / 2, reach: size) == 1)
  for _ in 0..100_000 {
    check("one is carried at the end", ties.carried(size - 1) == ["level 0"])
  }
}

// The first line defines every name, and each of the others uses the same one.
fn large_header() {
  ties = ties_of(item => {
    if item > 0 { return Keys { uses: ["name 7"] } }
    Keys { introduces: List.filled_by(size, n => "name {n}") }
  })

  for item in 1..size {
    check("a line needs the header", ties.with_needs([item]) == [0, item])
    check("a cut repeats the header", ties.cut_at(item).prepend_to_second == [0])
  }
}

fn timed(name: Str, run: fn() fails Wrong) {
  start = Clock.monotonic()
  run()
  Console.print("{name}: {(Clock.monotonic() - start).ms()} ms")
}

fn main() {
  timed("a log", log)
  timed("unrelated items", unrelated_items)
  timed("one transaction", one_transaction)
  timed("a chain of definitions", chain_of_definitions)
  timed("nested transactions", nested_transactions)
  timed("a large header", large_header)
}
