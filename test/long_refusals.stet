// Refuses long lists whose earlier places would make a huge plan. It prints how long each took, and
// fails if one takes much longer than it should.
import cleancuts { Keys, Reason, TooLarge }
import tasks
import ./checks { Wrong, check, timed }
import /tests/lists { numbers, ones, ties_of }

// Each takes about a second at most, so this leaves room for a slow machine.
const time_limit = 15s

fn multiples(of: Size, up_to: Size) -> List<Size> { List.filled_by(up_to / of + 1, n => n * of) }

fn refused(name: Str, plan: concurrent fn() fails TooLarge) -> TooLarge {
  limits = tasks.Limits { cpu: :total(time_limit) }
  timed(name, () => {
    tasks.isolated(plan, limits: limits) catch TooLarge(refusal) { return refusal }
    fail Wrong { what: "{name}: not refused" }
  })
}

fn check_refusal(
  name: Str,
  reason: Reason,
  place: Size,
  items: [Size],
  plan: concurrent fn() fails TooLarge,
) {
  refusal = refused(name, plan)
  check(name, refusal.reason == reason and refusal.place == place and refusal.items == items)
}

// "x = x + 1" and "y = y + 1" in turn.
fn running_total(item: Int) -> Keys<Text> {
  name = if item % 2 == 0 { "x" } else { "y" }
  Keys { uses: [name], introduces: [name] }
}

fn totals_after_a_once_only_header() {
  ties = ties_of(300_001, item => if item == 0 { Keys {} } else { running_total(item - 1) })
  sizes = ones(ties.size)
  check_refusal("a once-only header", :once_only_header, 180_000, numbers(0, 180_001), () => {
    _ = ties.plan_split(180_000, sizes, once_only: [0], header: [0])
  })
}

fn two_totals() {
  ties = ties_of(1_000_000, running_total)
  sizes = ones(ties.size)
  check_refusal("two totals", :place_too_large, 400_000, multiples(of: 2, up_to: 400_000), () => {
    _ = ties.plan_split(200_000, sizes)
  })
}

fn uses_of_a_transaction() {
  ties = ties_of(300_000, item => if item < 150_000 {
    Keys { shares: ["t"] }
  } else {
    Keys { uses: ["t"] }
  })

  var sizes = ones(ties.size)
  sizes[299_999] = 2
  check_refusal(
    "uses of a transaction",
    :place_too_large,
    299_999,
    numbers(0, 150_000) + [299_999],
    () => { _ = ties.plan_split(150_001, sizes) },
  )
}

fn a_thousand_totals() {
  ties = ties_of(1_000_000, item => Keys { uses: ["{item % 1000}"], introduces: ["{item % 1000}"] })
  sizes = ones(ties.size)
  check_refusal(
    "a thousand totals",
    :place_too_large,
    800_000,
    multiples(of: 1000, up_to: 800_000),
    () => { _ = ties.plan_split(800, sizes) },
  )
}

// Each of a hundred transactions is used thousands of times before it begins.
fn early_uses_of_many_transactions() {
  ties = ties_of(1_000_001, item => {
    if item < 500_000 { return Keys { uses: ["{item % 100}"] } }
    if item < 1_000_000 { Keys { shares: ["{item % 100}"] } } else { Keys {} }
  })

  var sizes = ones(ties.size)
  sizes[1_000_000] = 5002
  check_refusal("early uses of many transactions", :place_too_large, 1_000_000, [1_000_000], () => {
    _ = ties.plan_split(5001, sizes)
  })
}

fn main() {
  totals_after_a_once_only_header()
  two_totals()
  uses_of_a_transaction()
  a_thousand_totals()
  early_uses_of_many_transactions()
}
