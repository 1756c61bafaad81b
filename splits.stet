// What a plan has to be. Like those in relations.stet, these terms are never compiled, and share
// nothing with the code that they judge.

pub spec fn size_of(sizes: [Size], items: [Size]) -> Int {
  items.sum(item => sizes.get(item) else 0)
}

// Whether a file has every item whose place is in `start..end`.
pub spec fn covers(places: [Size], file: [Size], start: Int, end: Int) -> Bool {
  every item, place in places { not (start <= place < end) or file.has(item) }
}

// Whether one cut carries fewer keys than another, or as many and isn't earlier.
pub spec fn is_as_good(counts: [Int], gap: Int, other: Int) -> Bool {
  0 <= gap < counts.size
    and 0 <= other < counts.size
    and (counts[gap] < counts[other] or (counts[gap] == counts[other] and gap >= other))
}

// Whether one plan has fewer files than another. If they have as many, then wherever their nth
// files start together, its own has to end at least as well. That includes where they first differ.
pub spec fn is_no_worse(counts: [Int], bounds: [Size], other: [Size]) -> Bool {
  bounds.size < other.size
    or (bounds.size == other.size and every at in 1..bounds.size {
      if bounds[at - 1] == other[at - 1] { is_as_good(counts, bounds[at], other[at]) }
    })
}
