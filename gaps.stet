// Counts and finds the stretches that cross each gap of a list. It knows nothing about keys.

// A stretch runs from one item to the same or a later one, and crosses the gaps between them.
pub data Stretch { first: Size, last: Size }

pub type Gaps {
  // They're in the order of their first items.
  pub readonly stretches: List<Stretch>,
  // A Fenwick tree of maximums: no stretch from `block_start(at)` to `at` ends after
  // `furthest[at]`. It lets a search pass over the stretches that ended before its gap.
  furthest: List<Size>,
  // How many stretches cross each gap, from 0 to the list's size.
  pub readonly counts: List<Int>,
  // The gaps that nothing crosses, in order. They include both ends of the list.
  pub readonly clean: List<Size>,
}

pub fn Gaps.new(size: Size, take stretches: List<Stretch>) -> Gaps {
  counts = crossing_counts(size, stretches)
  furthest = furthest_ends(stretches)
  clean = zeros(counts)
  Gaps { stretches, furthest, counts, clean }
}

fn crossing_counts(size: Size, stretches: [Stretch]) -> List<Int> {
  // For each item, the stretches that start there, less those that end there.
  var changes = List.filled(size, 0)
  for stretch in stretches {
    changes[stretch.first] += 1
    changes[stretch.last] -= 1
  }

  var counts: List<Int> = [0]
  for item in 0..size { counts.push(counts[item] + changes[item]) }
  counts
}

fn zeros(counts: [Int]) -> List<Size> {
  var found = List<Size>()
  for gap, count in counts {
    if count == 0 { found.push(gap) }
  }

  found
}

fn block_start(at: Size) -> Size { at & (at + 1) }

fn furthest_ends(stretches: [Stretch]) -> List<Size> {
  var furthest = List<Size>()
  for at, stretch in stretches {
    // The rest of this block is made of smaller blocks, which are done.
    var last = stretch.last, end = at
    while end > block_start(at) {
      last = max(last, furthest[end - 1])
      end = block_start(end - 1)
    }

    furthest.push(last)
  }

  furthest
}

// Returns the positions of the stretches that cross a gap, in order.
pub fn Gaps.crossing(self, gap: Size) -> List<Size> {
  var found = List<Size>(), end = @stretches.partition_point(stretch => stretch.first < gap)
  while end > 0 {
    at = end - 1
    if @stretches[at].last >= gap { found.push(at) }
    end = if @furthest[at] < gap { block_start(at) } else { at }
  }

  found.reverse()
  found
}

pub fn Gaps.clean_at_or_before(self, gap: Size) -> Size {
  @clean[@clean.partition_point(clean => clean <= gap) - 1]
}

pub fn Gaps.clean_at_or_after(self, gap: Size) -> Size {
  @clean[@clean.partition_point(clean => clean < gap)]
}
