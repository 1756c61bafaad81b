// Splits a database's log into files that each make sense alone.
import cleancuts { Keys, Span, Ties }

const log = """
  table users
  begin t1
  write t1 users
  commit t1
  table orders
  begin t2
  write t2 orders
  begin t3
  commit t2
  write t3 users
  commit t3
  checkpoint
  begin t1
  commit t1
  """

// A transaction's lines all share its id, so they stay together. A write only uses its table, so it
// needs the table's line but not the other writes.
fn keys_of(line: Str) -> Keys<Text> {
  match line.words().list() {
    ["table", name] => Keys { introduces: ["table {name}"] }
    ["begin", id] => Keys { introduces: [id] }
    ["write", id, name] => Keys { shares: [id], uses: ["table {name}"] }
    ["commit", id] => Keys { shares: [id] }
    else => Keys {}
  }
}

// A transaction mustn't be replayed twice, but a table's line can go in every file that needs it.
fn transaction_lines(lines: [Str]) -> List<Size> {
  var found = List<Size>()
  for at, line in lines {
    if line.words().first() is some("begin" | "write" | "commit") { found.push(at) }
  }

  found
}

// Prints the fewest files of at most `limit` bytes, or says why there are none.
fn print_files(lines: [Str], ties: Ties<Text>, limit: Size) {
  sizes: List<Size> = lines.map(line => line.size + 1)
  files = ties.plan_split(limit, sizes, once_only: transaction_lines(lines)) catch too_large {
    Console.print("\nThese lines have to be in one file, and don't fit in {limit} bytes:")
    for at in too_large.items { Console.print("  {lines[at]}") }
    return
  }

  for file in files {
    Console.print(
      "\nThe file for lines {file.stretch.start}..{file.stretch.end} has {file.size} bytes:"
    )
    repeats = Set.of(file.repeats)
    for at in file.items {
      Console.print("  {lines[at]}{if repeats.has(at) { " (repeated)" } else { "" }}")
    }
  }
}

fn main() {
  lines = log.lines()
  ties = Ties.of(lines, keys_of)
  pieces = ties.pieces().map(piece => "{piece.start}..{piece.end}")
  Console.print("The smallest pieces: {pieces.join(", ")}")

  widened = ties.widen(Span { start: 5, end: 7 })
  Console.print("Lines 5..7 widen to {widened.start}..{widened.end}")
  print_files(lines, ties, limit: 75)
  print_files(lines, ties, limit: 45)
}
