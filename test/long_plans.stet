// Plans lists of a million items, in the shapes that would make a careless version take n * n
// steps. It prints how long each took. Refusals are in long_refusals.stet.
import cleancuts { File, Ties }
import ./checks { check, timed }
import /tests/lists { numbers, ones }

const size = 1_000_000

fn planned(
  name: Str,
  ties: Ties<Text>,
  limit: Size,
  marks: [Size] = [],
  header: [Size] = [],
) -> List<File> {
  files = timed("{name}, at limit {limit}", () => ties.plan_split(limit, ones(size), marks, header))
  check("{name}: within the limit", files.all(file => file.size == file.items.size <= limit))
  check(
    "{name}: each is owned once",
    files.sum(file => file.items.size - file.repeats.size) == size,
  )
  named = Set.of(header).keys()
  check("{name}: each has the header", files.all(file => named.all(item => file.items.has(item))))
  files
}

fn busy_log() {
  ties = lists.busy_log(size)
  marks = numbers(100, size)
  check("ten files", planned("a log", ties, 100_200).size == 10)
  check("ten files", planned("a log, marked", ties, 100_200, marks).size == 10)
  check("many files", planned("a log", ties, 24).size > 100_000)
  files = planned("a log, marked", ties, 10, marks)
  check("two transactions to a file", files.size == 10 + (size - 100) / 8 + 1)
  check("only tables are repeated", files.all(file => file.repeats.all(item => item < 100)))

  header = numbers(0, 3)
  check("ten files", planned("a log with a header", ties, 100_200, header: header).size == 10)
  check("many files", planned("a log with a header", ties, 27, header: header).size > 100_000)
  check(
    "many files",
    planned("a log with a header, marked", ties, 13, marks, header).size > 100_000,
  )

  again: List<Size> = List.filled(size, 0)
  check(
    "many files",
    planned("one line named a million times", ties, 25, header: again).size > 100_000,
  )
}

fn one_transaction() {
  ties = lists.one_transaction(size)
  for count in [0, 1, size] {
    files = planned("one transaction with {count} marks", ties, size, numbers(0, count))
    check("one file", files.size == 1)
  }
}

// A header of one line needs half the list.
fn header_with_many_needs() {
  ties = lists.transaction_among_blanks(size)
  check("one file", planned("a header with many needs", ties, size, header: [0]).size == 1)
}

fn chain_of_definitions() {
  ties = lists.chain_of_definitions(size)
  check("one file", planned("a chain", ties, size).size == 1)
  check("one file", planned("a chain, marked", ties, size, [0]).size == 1)
}

fn wide_first_line() {
  ties = lists.wide_first_line(size)
  check("a file for each use", planned("a wide first line", ties, 2).size == size - 1)
}

// 300 definitions and then a million uses of the last. The files are the same whether each
// definition uses the one before or all those before, but the ties between them take time in every
// file.
fn repeated_definitions() {
  for reach in [1, 300] {
    ties = lists.definitions_and_uses(300, reach, size)
    files = timed("definitions that use {reach}", () => ties.plan_split(310, ones(ties.size)))
    check("a file for each ten uses", files.size == size / 10)
    for at, file in files {
      check(
        "the definitions and ten uses",
        file.items == numbers(0, 300) + numbers(300 + at * 10, 310 + at * 10),
      )
    }
  }
}

fn main() {
  busy_log()
  one_transaction()
  header_with_many_needs()
  chain_of_definitions()
  wide_first_line()
  repeated_definitions()
}
