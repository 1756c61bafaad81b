import ./model { Lines, Name, keys_of, ties_and_model }
import ./notation { ties }

test "a key is missing only if nothing provides it anywhere" {
  expect ties("?print,?f ?t ?exit +f =t ?print").missing_keys() == ["print", "exit"]
}

test "missing keys are in the order of their first uses, and not their last" {
  expect ties("?b,?a,?b ?c ?a ?b").missing_keys() == ["b", "a", "c"]
}

test "nothing is missing from a list with no uses" {
  expect ties(each("", "-", "+x +x =t")).missing_keys().is_empty()
}

test "every missing key is reported once, in order, and no others" (lines: Lines) {
  (found, _) = ties_and_model(lines)
  items = lines.map(keys_of)
  var used = List<Name>()
  for keys in items {
    for name in keys.uses { used.push_unique(name) }
  }

  expect found.missing_keys() == used.filter(name => {
    not items.any(keys => keys.introduces.has(name) or keys.shares.has(name))
  })
}
