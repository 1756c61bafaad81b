// Counts the stretches that cross each gap of a list. It knows nothing about keys.

// A stretch runs from one item to the same or a later one, and crosses the gaps between them.
pub data Stretch { first: Size, last: Size }

pub type Gaps {
  // How many stretches cross each gap, from 0 to the list's size.
  pub readonly counts: List<Int>,
  // The gaps that nothing crosses, in order. They include both ends of the list.
  pub readonly clean: List<Size>,
}

pub fn Gaps.new(size: Size, stretches: [Stretch]) -> Gaps {
  counts = crossing_counts(size, stretches)
  Gaps { counts, clean: zeros(counts) }
}

fn crossing_counts(size: Size, stretches: [Stretch]) -> List<Int> {
  // For each item, the stretches that start there, less those that end there.
  var changes = List.filled(size, 0)
  for stretch in stretches {
    changes[stretch.first] += 1
    changes[stretch.last] -= 1
  }

  var counts: List<Int> = [0]
  for item in 0..size { counts.push(counts[item] + changes[item]) }
  counts
}

fn zeros(counts: [Int]) -> List<Size> {
  var found = List<Size>()
  for gap, count in counts {
    if count == 0 { found.push(gap) }
  }

  found
}

pub fn Gaps.clean_at_or_before(self, gap: Size) -> Size {
  @clean[@clean.partition_point(clean => clean <= gap) - 1]
}

pub fn Gaps.clean_at_or_after(self, gap: Size) -> Size {
  @clean[@clean.partition_point(clean => clean < gap)]
}
