// Refuses lists of up to a million items, many of whose earlier places would make a huge plan. It
// prints how long each took, and fails if one takes much longer than it should.
import cleancuts { Keys, Reason, Ties, TooLarge }
import tasks
import ./checks { Wrong, check, timed }
import /tests/lists { numbers, ones, ties_of }

const size = 1_000_000

// Each takes about a second at most, so this leaves room for a slow machine.
const time_limit = 15s

fn refused(
  name: Str,
  ties: Ties<Text>,
  limit: Size,
  sizes: [Size],
  marks: [Size] = [],
  header: [Size] = [],
) -> TooLarge {
  limits = tasks.Limits { cpu: :total(time_limit) }
  timed(name, () => {
    _ = tasks.isolated(
      () => ties.plan_split(limit, sizes, marks, header),
      limits: limits,
    ) catch TooLarge(refusal) {
      return refusal
    }

    fail Wrong { what: "{name}: not refused" }
  })
}

fn check_refusal(refusal: TooLarge, reason: Reason, place: Size, items: [Size]) {
  check("the reason", refusal.reason == reason)
  check("the place", refusal.place == place)
  check("the items", refusal.items == items)
}

fn multiples(of: Size, up_to: Size) -> List<Size> { List.filled_by(up_to / of + 1, n => n * of) }

// "x = x + 1" and "y = y + 1" in turn.
fn running_total(item: Int) -> Keys<Text> {
  name = if item % 2 == 0 { "x" } else { "y" }
  Keys { uses: [name], introduces: [name] }
}

fn totals_after_a_once_only_header() {
  ties = ties_of(300_001, item => if item == 0 { Keys {} } else { running_total(item - 1) })
  refusal = refused("totals after a once-only header", ties, 180_000, ones(ties.size), [0], [0])
  check_refusal(refusal, :once_only_header, 180_000, numbers(0, 180_001))
}

fn busy_log_with_a_once_only_header() {
  ties = lists.busy_log(size)
  marks = numbers(100, size)
  refusal = refused("a log with a once-only header", ties, 100_200, ones(size), marks, [size - 1])
  check("refused where the one file is full", 100_000 < refusal.place < 100_300)
}

// A header of one line needs half the list, and leaves room for just one other line in each file.
fn header_with_many_needs() {
  ties = lists.transaction_among_blanks(size)
  var sizes = ones(size)
  sizes[size - 1] = 2
  refusal = refused("a header with many needs", ties, size / 2 + 1, sizes, header: [0])
  check("the last line is named", refusal.place == size - 1 and refusal.items.size == size / 2 + 1)
}

fn chain_of_definitions() {
  ties = lists.chain_of_definitions(size)
  check("refused halfway", refused("a chain", ties, size / 2, ones(size)).place == size / 2)
}

fn two_totals() {
  refusal = refused("two totals", ties_of(size, running_total), 200_000, ones(size))
  check_refusal(refusal, :place_too_large, 400_000, multiples(of: 2, up_to: 400_000))
}

fn a_thousand_totals() {
  ties = ties_of(size, item => Keys { uses: ["{item % 1000}"], introduces: ["{item % 1000}"] })
  refusal = refused("a thousand totals", ties, 800, ones(size))
  check_refusal(refusal, :place_too_large, 800_000, multiples(of: 1000, up_to: 800_000))
}

fn one_transaction() {
  ties = lists.one_transaction(size)
  all = numbers(0, size)
  for (marks, place) in [(numbers(0, 0), 0), (numbers(0, 1), size - 1), (all, size - 1)] {
    refusal = refused("one transaction with {marks.size} marks", ties, size - 1, ones(size), marks)
    check_refusal(refusal, :place_too_large, place, all)
  }
}

// Two unmarked transactions take turns with blank lines. If the last line fitted, the plan would
// repeat them in a great many files.
fn two_unmarked_transactions() {
  ties =
    ties_of(size, item => if item % 2 == 0 { Keys { shares: ["{item % 4}"] } } else { Keys {} })
  var sizes = ones(size)
  sizes[size - 1] = size
  for limit in [size / 4, size / 2 + 10] {
    refusal = refused("two unmarked transactions", ties, limit, sizes)
    check_refusal(refusal, :place_too_large, size - 1, [size - 1])
  }
}

fn uses_of_a_transaction() {
  ties = ties_of(300_000, item => if item < 150_000 {
    Keys { shares: ["t"] }
  } else {
    Keys { uses: ["t"] }
  })

  var sizes = ones(ties.size)
  sizes[299_999] = 2
  refusal = refused("uses of a transaction", ties, 150_001, sizes)
  check_refusal(refusal, :place_too_large, 299_999, numbers(0, 150_000) + [299_999])
}

// Each of a hundred transactions is used thousands of times before it begins.
fn early_uses_of_many_transactions() {
  ties = ties_of(1_000_001, item => {
    if item < 500_000 { return Keys { uses: ["{item % 100}"] } }
    if item < 1_000_000 { Keys { shares: ["{item % 100}"] } } else { Keys {} }
  })

  var sizes = ones(ties.size)
  sizes[1_000_000] = 5002
  refusal = refused("early uses of many transactions", ties, 5001, sizes)
  check_refusal(refusal, :place_too_large, 1_000_000, [1_000_000])
}

fn main() {
  totals_after_a_once_only_header()
  busy_log_with_a_once_only_header()
  header_with_many_needs()
  chain_of_definitions()
  two_totals()
  a_thousand_totals()
  one_transaction()
  two_unmarked_transactions()
  uses_of_a_transaction()
  early_uses_of_many_transactions()
}
