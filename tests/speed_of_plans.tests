// A plan's time goes by the list, its files' items, and the ties between the items of each file.
import ./helpers { within_cpu_time }
import ./lists { definitions_and_uses, ones }

const definitions = 60
const uses = 3000

test "repeated definitions slow a plan by no more than their ties" {
  reach = each(1, 8, definitions)
  found = definitions_and_uses(definitions, reach, uses)
  sizes = ones(found.size)
  steps = found.size + uses / 10 * (definitions * (1 + reach) + 20)
  files = within_cpu_time(1us * steps / 5, () => found.plan_split(definitions + 10, sizes))
  expect files.size == uses / 10 and files.all(file => file.items.size == definitions + 10)
}
