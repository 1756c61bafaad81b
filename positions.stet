// Terms for lists of positions, which claims throughout the package use. They're never compiled,
// and know nothing about keys.

pub spec fn includes(items: [Size], part: [Size]) -> Bool {
  every item in part { items.has(item) }
}

// Whether they're in order, with no repeats.
pub spec fn is_rising(numbers: [Size]) -> Bool {
  every j in 0..numbers.size {
    every i in 0..j { numbers[i] < numbers[j] }
  }
}

pub spec fn size_of(sizes: [Size], items: [Size]) -> Int {
  items.sum(item => sizes.get(item) else 0)
}
