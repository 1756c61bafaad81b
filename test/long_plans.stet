// Plans lists of a million items, in the shapes that would make a careless version take n * n
// steps. It prints how long each took.
import cleancuts { File, Keys, Ties, TooLarge }
import ./checks { Wrong, check, timed }
import /tests/lists { numbers, ones, ties_of }

const size = 1_000_000

fn planned(
  name: Str,
  ties: Ties<Text>,
  limit: Size,
  marks: [Size] = [],
  header: [Size] = [],
) -> List<File> {
  files = timed("{name}, at limit {limit}", () => ties.plan_split(limit, ones(size), marks, header))
  check("{name}: within the limit", files.all(file => file.size == file.items.size <= limit))
  check(
    "{name}: each is owned once",
    files.sum(file => file.items.size - file.repeats.size) == size,
  )
  named = Set.of(header).keys()
  check("{name}: each has the header", files.all(file => named.all(item => file.items.has(item))))
  files
}

fn refused(
  name: Str,
  ties: Ties<Text>,
  limit: Size,
  sizes: [Size],
  marks: [Size] = [],
  header: [Size] = [],
) -> TooLarge {
  timed("{name}, refused", () => {
    _ = ties.plan_split(limit, sizes, marks, header) catch refusal { return refusal }
    fail Wrong { what: "{name}: not refused" }
  })
}

// A hundred tables, and then transactions of four lines, with five open at a time.
fn busy_log() {
  ties = ties_of(size, item => {
    if item < 100 { return Keys { introduces: ["table {item}"] } }
    id = item / 20 * 5 + item % 5
    Keys { uses: ["table {id % 100}"], shares: ["transaction {id}"] }
  })

  marks = numbers(100, size)
  check("ten files", planned("a log", ties, 100_200).size == 10)
  check("ten files", planned("a log, marked", ties, 100_200, marks).size == 10)
  check("many files", planned("a log", ties, 24).size > 100_000)
  files = planned("a log, marked", ties, 10, marks)
  check("two transactions to a file", files.size == 10 + (size - 100) / 8 + 1)
  check("only tables are repeated", files.all(file => file.repeats.all(item => item < 100)))

  header = numbers(0, 3)
  check("ten files", planned("a log with a header", ties, 100_200, header: header).size == 10)
  check("many files", planned("a log with a header", ties, 27, header: header).size > 100_000)
  check(
    "many files",
    planned("a log with a header, marked", ties, 13, marks, header).size > 100_000,
  )

  again: List<Size> = List.filled(size, 0)
  check(
    "many files",
    planned("one line named a million times", ties, 25, header: again).size > 100_000,
  )

  refusal = refused("a once-only header", ties, 100_200, ones(size), marks, header: [size - 1])
  check("refused where the one file is full", 100_000 < refusal.place < 100_300)
}

fn one_transaction() {
  ties = lists.one_transaction(size)
  all = numbers(0, size)
  for (marks, place) in [(numbers(0, 0), 0), (numbers(0, 1), size - 1), (all, size - 1)] {
    name = "one transaction with {marks.size} marks"
    check("one file", planned(name, ties, size, marks).size == 1)
    refusal = refused(name, ties, size - 1, ones(size), marks)
    check("all of it is named", refusal.place == place and refusal.items == all)
  }
}

// Two unmarked transactions take turns with blank lines. If the last line fitted, the plan would
// repeat them in a great many files.
fn late_refusal() {
  ties =
    ties_of(size, item => if item % 2 == 0 { Keys { shares: ["{item % 4}"] } } else { Keys {} })
  var sizes = ones(size)
  sizes[size - 1] = size
  for limit in [size / 4, size / 2 + 10] {
    refusal = refused("two unmarked transactions", ties, limit, sizes)
    check("the last line is named", refusal.place == size - 1 and refusal.items == [size - 1])
  }
}

// A header of one line needs half the list, and leaves room for just one other line in each file.
fn header_with_many_needs() {
  ties = ties_of(size, item => if item % 2 == 0 { Keys { shares: ["all"] } } else { Keys {} })
  check("one file", planned("a header with many needs", ties, size, header: [0]).size == 1)

  var sizes = ones(size)
  sizes[size - 1] = 2
  refusal = refused("a header with many needs", ties, size / 2 + 1, sizes, header: [0])
  check("the last line is named", refusal.place == size - 1 and refusal.items.size == size / 2 + 1)
}

fn chain_of_definitions() {
  ties = lists.chain_of_definitions(size)
  check("one file", planned("a chain", ties, size).size == 1)
  check("one file", planned("a chain, marked", ties, size, [0]).size == 1)
  check("refused halfway", refused("a chain", ties, size / 2, ones(size)).place == size / 2)
}

fn wide_first_line() {
  ties = lists.wide_first_line(size)
  check("a file for each use", planned("a wide first line", ties, 2).size == size - 1)
}

// 300 definitions and then a million uses of the last. The files are the same whether each
// definition uses the one before or all those before, but the ties between them take time in every
// file.
fn repeated_definitions() {
  for reach in [1, 300] {
    ties = lists.definitions_and_uses(300, reach, size)
    files = timed("definitions that use {reach}", () => ties.plan_split(310, ones(ties.size)))
    check("a file for each ten uses", files.size == size / 10)
    for at, file in files {
      check(
        "the definitions and ten uses",
        file.items == numbers(0, 300) + numbers(300 + at * 10, 310 + at * 10),
      )
    }
  }
}

fn main() {
  busy_log()
  one_transaction()
  late_refusal()
  header_with_many_needs()
  chain_of_definitions()
  wide_first_line()
  repeated_definitions()
}
