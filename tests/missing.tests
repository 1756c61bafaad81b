import ./model { Lines, Name, keys_of, ties_and_model }
import ./notation { ties }

test "a key is missing only if nothing provides it anywhere" {
  expect ties("?print,?f ?t ?exit +f =t ?print").missing_keys() == ["print", "exit"]
}

test "every missing key is reported once, and no others" (lines: Lines) {
  (found, _) = ties_and_model(lines)
  items = lines.map(keys_of)
  expect found.missing_keys().sorted_by(name => Int(name)) == Name.all.filter(name => {
    items.any(keys => keys.uses.has(name))
      and not items.any(keys => keys.introduces.has(name) or keys.shares.has(name))
  })
}
