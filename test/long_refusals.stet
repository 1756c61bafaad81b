// Refuses long lists whose earlier places would make a huge plan. It prints how long each took, and
// fails if one takes much longer than it should.
import cleancuts { Builder, Keys, Reason, Ties, TooLarge }
import tasks

data Wrong { what: Text }

// Each takes about a second at most, so this leaves room for a slow machine.
const time_limit = 15s

fn ties_of(count: Size, keys_of: fn(Int) -> Keys<Text>) -> Ties<Text> {
  var builder = Builder<Text>.new()
  for item in 0..count { builder.add(keys_of(item)) }
  builder.finish()
}

fn numbers(count: Size, step: Size = 1) -> List<Size> { List.filled_by(count, n => n * step) }

fn check(
  name: Str,
  reason: Reason,
  place: Size,
  items: [Size],
  plan: concurrent fn() fails TooLarge,
) {
  start = Clock.monotonic()
  tasks.isolated(plan, limits: tasks.Limits { cpu: :total(time_limit) }) catch TooLarge(refusal) {
    Console.print("{name}: refused in {(Clock.monotonic() - start).ms()} ms")
    if refusal.reason == reason and refusal.place == place and refusal.items == items { return }
  }

  fail Wrong { what: name }
}

// "x = x + 1" and "y = y + 1" in turn.
fn running_total(item: Int) -> Keys<Text> {
  name = if item % 2 == 0 { "x" } else { "y" }
  Keys { uses: [name], introduces: [name] }
}

fn totals_after_a_once_only_header() {
  ties = ties_of(300_001, item => if item == 0 { Keys {} } else { running_total(item - 1) })
  sizes: List<Size> = List.filled(ties.size, 1)
  check("a once-only header", :once_only_header, 180_000, numbers(180_001), () => {
    _ = ties.plan_split(180_000, sizes, once_only: [0], header: [0])
  })
}

fn two_totals() {
  ties = ties_of(1_000_000, running_total)
  sizes: List<Size> = List.filled(ties.size, 1)
  check("two totals", :place_too_large, 400_000, numbers(200_001, step: 2), () => {
    _ = ties.plan_split(200_000, sizes)
  })
}

fn uses_of_a_transaction() {
  ties = ties_of(300_000, item => if item < 150_000 {
    Keys { shares: ["t"] }
  } else {
    Keys { uses: ["t"] }
  })

  var sizes: List<Size> = List.filled(ties.size, 1)
  sizes[299_999] = 2
  check("uses of a transaction", :place_too_large, 299_999, numbers(150_000) + [299_999], () => {
    _ = ties.plan_split(150_001, sizes)
  })
}

fn a_thousand_totals() {
  ties = ties_of(1_000_000, item => Keys { uses: ["{item % 1000}"], introduces: ["{item % 1000}"] })
  sizes: List<Size> = List.filled(ties.size, 1)
  check("a thousand totals", :place_too_large, 800_000, numbers(801, step: 1000), () => {
    _ = ties.plan_split(800, sizes)
  })
}

// Each of a hundred transactions is used thousands of times before it begins.
fn early_uses_of_many_transactions() {
  ties = ties_of(1_000_001, item => {
    if item < 500_000 { return Keys { uses: ["{item % 100}"] } }
    if item < 1_000_000 { Keys { shares: ["{item % 100}"] } } else { Keys {} }
  })

  var sizes: List<Size> = List.filled(ties.size, 1)
  sizes[1_000_000] = 5002
  check("early uses of many transactions", :place_too_large, 1_000_000, [1_000_000], () => {
    _ = ties.plan_split(5001, sizes)
  })
}

fn main() {
  totals_after_a_once_only_header()
  two_totals()
  uses_of_a_transaction()
  a_thousand_totals()
  early_uses_of_many_transactions()
}
