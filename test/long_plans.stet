// Plans lists of a million items, in the shapes that would make a careless version take n * n
// steps. It prints how long each took.
import cleancuts { Builder, File, Keys, Ties, TooLarge }

const size = 1_000_000

data Wrong { what: Text }

fn check(what: Str, is_right: Bool) {
  if not is_right { fail Wrong { what } }
}

fn ties_of(keys_of: fn(Int) -> Keys<Text>) -> Ties<Text> {
  var builder = Builder<Text>.new()
  for item in 0..size { builder.add(keys_of(item)) }
  builder.finish()
}

fn numbers(start: Size, end: Size) -> List<Size> { List.filled_by(end - start, n => start + n) }

fn ones() -> List<Size> { List.filled(size, 1) }

fn planned(
  name: Str,
  ties: Ties<Text>,
  limit: Size,
  marks: [Size] = [],
  header: [Size] = [],
) -> List<File> {
  start = Clock.monotonic()
  files = ties.plan_split(limit, ones(), marks, header)
  Console.print("{name}: {files.size} files in {(Clock.monotonic() - start).ms()} ms")
  check("{name}: within the limit", files.all(file => file.size == file.items.size <= limit))
  check(
    "{name}: each is owned once",
    files.sum(file => file.items.size - file.repeats.size) == size,
  )
  named = Set.of(header).keys()
  check("{name}: each has the header", files.all(file => named.all(item => file.items.has(item))))
  files
}

fn refused(
  name: Str,
  ties: Ties<Text>,
  limit: Size,
  sizes: [Size],
  marks: [Size] = [],
  header: [Size] = [],
) -> TooLarge {
  start = Clock.monotonic()
  _ = ties.plan_split(limit, sizes, marks, header) catch refusal {
    Console.print("{name}: refused in {(Clock.monotonic() - start).ms()} ms")
    return refusal
  }

  fail Wrong { what: "{name}: not refused" }
}

// A hundred tables, and then transactions of four lines, with five open at a time.
fn busy_log() {
  ties = ties_of(item => {
    if item < 100 { return Keys { introduces: ["table {item}"] } }
    id = item / 20 * 5 + item % 5
    Keys { uses: ["table {id % 100}"], shares: ["transaction {id}"] }
  })

  marks = numbers(100, size)
  check("ten files", planned("a log", ties, 100_200).size == 10)
  check("ten files", planned("a log, marked", ties, 100_200, marks).size == 10)
  check("many files", planned("a log", ties, 24).size > 100_000)
  files = planned("a log, marked", ties, 10, marks)
  check("two transactions to a file", files.size == 10 + (size - 100) / 8 + 1)
  check("only tables are repeated", files.all(file => file.repeats.all(item => item < 100)))

  header = numbers(0, 3)
  check("ten files", planned("a log with a header", ties, 100_200, header: header).size == 10)
  check("many files", planned("a log with a header", ties, 27, header: header).size > 100_000)
  check(
    "many files",
    planned("a log with a header, marked", ties, 13, marks, header).size > 100_000,
  )

  again: List<Size> = List.filled(size, 0)
  check(
    "many files",
    planned("one line named a million times", ties, 25, header: again).size > 100_000,
  )

  refusal = refused("a once-only header", ties, 100_200, ones(), marks, header: [size - 1])
  check("refused where the one file is full", 100_000 < refusal.place < 100_300)
}

fn one_transaction() {
  ties = ties_of(_ => Keys { shares: ["all"] })
  all = numbers(0, size)
  for (marks, place) in [(numbers(0, 0), 0), (numbers(0, 1), size - 1), (all, size - 1)] {
    name = "one transaction with {marks.size} marks"
    check("one file", planned(name, ties, size, marks).size == 1)
    refusal = refused(name, ties, size - 1, ones(), marks)
    check("all of it is named", refusal.place == place and refusal.items == all)
  }
}

// Two unmarked transactions take turns with blank lines. If the last line fitted, the plan would
// repeat them in a great many files.
fn late_refusal() {
  ties = ties_of(item => if item % 2 == 0 { Keys { shares: ["{item % 4}"] } } else { Keys {} })
  var sizes = ones()
  sizes[size - 1] = size
  for limit in [size / 4, size / 2 + 10] {
    refusal = refused("two unmarked transactions", ties, limit, sizes)
    check("the last line is named", refusal.place == size - 1 and refusal.items == [size - 1])
  }
}

// A header of one line needs half the list, and leaves room for just one other line in each file.
fn header_with_many_needs() {
  ties = ties_of(item => if item % 2 == 0 { Keys { shares: ["all"] } } else { Keys {} })
  check("one file", planned("a header with many needs", ties, size, header: [0]).size == 1)

  var sizes = ones()
  sizes[size - 1] = 2
  refusal = refused("a header with many needs", ties, size / 2 + 1, sizes, header: [0])
  check("the last line is named", refusal.place == size - 1 and refusal.items.size == size / 2 + 1)
}

fn chain_of_definitions() {
  ties = ties_of(_ => Keys { uses: ["x"], introduces: ["x"] })
  check("one file", planned("a chain", ties, size).size == 1)
  check("one file", planned("a chain, marked", ties, size, [0]).size == 1)
  check("refused halfway", refused("a chain", ties, size / 2, ones()).place == size / 2)
}

// The first line defines every name, and each of the others uses the same one.
fn large_header() {
  ties = ties_of(item => {
    if item > 0 { return Keys { uses: ["name 7"] } }
    Keys { introduces: List.filled_by(size, n => "name {n}") }
  })

  check("a file for each use", planned("a large header", ties, 2).size == size - 1)
}

// 300 definitions and then a million uses of the last. The files are the same whether each
// definition uses the one before or all those before, but the ties between them take time in every
// file.
fn repeated_definitions() {
  for reach in [1, 300] {
    var builder = Builder<Int>.new()
    for item in 0..300 {
      builder.add(Keys {
        introduces: [item],
        uses: List.filled_by(min(reach, item), n => item - 1 - n),
      })
    }

    for _ in 0..size { builder.add(Keys { uses: [299] }) }

    ties = builder.finish()
    start = Clock.monotonic()
    files = ties.plan_split(310, List.filled(ties.size, 1))
    Console.print(
      "definitions that use {reach}: {files.size} files in {(Clock.monotonic() - start).ms()} ms"
    )
    check("a file for each ten uses", files.size == size / 10)
    for at, file in files {
      check(
        "the definitions and ten uses",
        file.items == numbers(0, 300) + numbers(300 + at * 10, 310 + at * 10),
      )
    }
  }
}

fn main() {
  busy_log()
  one_transaction()
  late_refusal()
  header_with_many_needs()
  chain_of_definitions()
  large_header()
  repeated_definitions()
}
