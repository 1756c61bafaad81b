// A refusal's time goes by the list, however much a plan of the earlier places would repeat.
import cleancuts { Keys, Ties }
import ./helpers { within_cpu_time }
import ./lists { ones }
import ./notation { keys_in }
import ./plan_model { outcome }

// A log is drawn as a few strands that take turns. Each has keys of its own, and lines that need
// much of it.
type Strand =
  | blanks
  | total
  | printed_total
  | total_of_inputs
  | total_of_a_total
  | total_of_a_transaction
  | totals_that_feed_each_other
  | totals_in_short_transactions
  | uses_of_a_total
  | uses_after_a_transaction
  | uses_before_a_transaction
  | uses_within_a_transaction
  | uses_of_two_transactions
  | uses_of_a_transaction_and_its_table

type Strands = List<Strand> where 1 <= it.size <= 4

const length = 2000

fn line(strand: Strand, n: Int) -> Str {
  is_early = n < length / 2
  is_even = n % 2 == 0
  match strand {
    :blanks => "-"
    :total => "?x,+x"
    :printed_total => if is_even { "?x,+x" } else { "?x" }
    :total_of_inputs => if is_even { "+i" } else { "?x,?i,+x" }
    :total_of_a_total => if is_even { "?x,+x" } else { "?x,?y,+y" }
    :total_of_a_transaction => if is_early { "=t" } else { "?x,?t,+x" }
    :totals_that_feed_each_other => if is_even { "?x,?y,+x" } else { "?x,?y,+y" }
    :totals_in_short_transactions => ["+t", "=t,?x,+x", "=t,?y,+y", "=t"][n % 4]
    :uses_of_a_total => if is_early { "?x,+x" } else { "?x" }
    :uses_after_a_transaction => if is_early { "=t" } else { "?t" }
    :uses_before_a_transaction => if is_early { "?t" } else { "=t" }
    :uses_within_a_transaction => if is_even { "?t" } else { "=t" }
    :uses_of_two_transactions => if not is_early { "?t,?u" } else if is_even { "=t" } else { "=u" }
    :uses_of_a_transaction_and_its_table => if n < 2 {
      "+x"
    } else if n == 2 {
      "=t,?x"
    } else if is_early {
      "=t"
    } else {
      "?t,?x"
    }
  }
}

// The strands' lines in turn, between two blanks.
fn log_of(strands: [Strand]) -> Ties<(Int, Text)> {
  var log: List<Keys<(Int, Text)>> = [Keys {}]
  for n in 0..length {
    for at, strand in strands {
      keys = keys_in(line(strand, n))
      log.push(Keys {
        introduces: keys.introduces.map(key => (at, key)),
        uses: keys.uses.map(key => (at, key)),
        shares: keys.shares.map(key => (at, key)),
      })
    }
  }

  log.push(Keys {})
  Ties.of(log, keys => keys)
}

type Header = absent | repeated | once_only

test "a refusal is quick, whichever strands take turns before it" (
  strands: Strands,
  kind: Header,
  room: u8,
) {
  found = log_of(strands)
  last = found.size - 1
  header: List<Size> = if kind is :absent { [] } else { [0] }
  marks: List<Size> = if kind is :once_only { [0] } else { [] }

  // Each line but the last fits, with little or no room to spare.
  ends: List<Size> =
    List.filled_by(strands.size * 2, n => last - 1 - n) + List.filled_by(strands.size, n => 1 + n)
  limit = (ends.map(item => found.with_needs(header + [item]).size).max() else 0) + Int(room)
  var sizes = ones(found.size)
  sizes[last] = limit + 1

  answer = within_cpu_time(10us * found.size, () => outcome(found, limit, sizes, marks, header))
  expect answer is :refused(refusal) and (refusal.place == last or kind is :once_only)
}
