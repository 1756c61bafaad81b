// Terms for lists of positions, which claims throughout the package use. They're never compiled,
// and know nothing about keys.

pub spec fn includes(items: [Size], part: [Size]) -> Bool {
  every item in part { items.has(item) }
}

// Whether they're in order, with no repeats.
pub spec fn is_rising(numbers: [Size]) -> Bool {
  every j in 0..numbers.size {
    every i in 0..j { numbers[i] < numbers[j] }
  }
}

pub spec fn size_of(sizes: [Size], items: [Size]) -> Int {
  items.sum(item => sizes.get(item) else 0)
}

// The positions before `end` that pass a test, in order.
pub spec fn positions_where(end: Size, passes: fn(Size) -> Bool) -> [Size] {
  decreases end
  claim result.size <= end and is_rising(result)
  claim every item: Size { result.has(item) == (item < end and passes(item)) }

  if end == 0 { return [] }
  earlier = positions_where(end - 1, passes)
  if passes(end - 1) { earlier + [end - 1] } else { earlier }
}

pub spec fn items_in(start: Size, end: Size) -> [Size] {
  positions_where(end, item => start <= item)
}

// The first `count` items, less these.
pub spec fn all_but(count: Size, items: [Size]) -> [Size] {
  positions_where(count, item => not items.has(item))
}
