// A plan's time goes by the list, its files' items, and the ties between the items of each file.
import cleancuts { Keys, Ties }
import ./helpers { within_cpu_time }

const definitions = 60
const uses = 3000

// Each definition uses the `reach` before it, and every later line uses the last.
fn log_of(reach: Size) -> Ties<Int> {
  lines: List<Size> = List.filled_by(definitions + uses, item => item)
  Ties.of(lines, item => {
    if item >= definitions { return Keys<Int> { uses: [definitions - 1] } }
    Keys<Int> { introduces: [item], uses: List.filled_by(min(reach, item), n => item - 1 - n) }
  })
}

test "repeated definitions slow a plan by no more than their ties" {
  reach = each(1, 8, definitions)
  found = log_of(reach)
  sizes: List<Size> = List.filled(found.size, 1)
  steps = found.size + uses / 10 * (definitions * (1 + reach) + 20)
  files = within_cpu_time(1us * steps / 5, () => found.plan_split(definitions + 10, sizes))
  expect files.size == uses / 10 and files.all(file => file.items.size == definitions + 10)
}
