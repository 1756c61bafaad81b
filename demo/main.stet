// Splits a database's log into files that each make sense alone.
import cleancuts { Keys, Span, Ties }

const log = """
  table users
  begin t1
  write t1 users
  commit t1
  table orders
  begin t2
  write t2 orders
  begin t3
  commit t2
  write t3 users
  commit t3
  checkpoint
  begin t1
  commit t1
  """

// A transaction's lines all share its id, so they stay together. A write only uses its table, so it
// needs the table's line but not the other writes.
fn keys_of(line: Str) -> Keys<Text> {
  match line.words().list() {
    ["table", name] => Keys { introduces: ["table {name}"] }
    ["begin", id] => Keys { introduces: [id] }
    ["write", id, name] => Keys { shares: [id], uses: ["table {name}"] }
    ["commit", id] => Keys { shares: [id] }
    else => Keys {}
  }
}

// Cuts about every `target` lines, and gives each file the lines that it needs from elsewhere.
fn print_files(lines: [Str], ties: Ties<Text>, target: Size) {
  var start: Size = 0
  while start < lines.size {
    // The reach is less than the target, so no file is empty.
    best = if start + target < lines.size {
      ties.best_gap(start + target, target / 2)
    } else {
      none
    }

    end = best else lines.size
    Console.print("\nLines {start}..{end}, which carry in {ties.carried(start)}:")
    for at in ties.with_needs(List.filled_by(end - start, n => start + n)) {
      Console.print("  {lines[at]}{if start <= at < end { "" } else { " (repeated)" }}")
    }

    start = end
  }
}

fn main() {
  lines = log.lines()
  ties = Ties.of(lines, keys_of)
  pieces = ties.pieces().map(piece => "{piece.start}..{piece.end}")
  Console.print("The smallest pieces: {pieces.join(", ")}")

  widened = ties.widen(Span { start: 5, end: 7 })
  Console.print("Lines 5..7 widen to {widened.start}..{widened.end}")
  print_files(lines, ties, target: 5)
}
