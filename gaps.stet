// Counts and finds the stretches that cross each gap of a list. It knows nothing about keys.

// A stretch runs from one item to the same or a later one, and crosses the gaps between them.
pub data Stretch { first: Size, last: Size } where first <= last

pub spec fn Stretch.crosses(self, gap: Int) -> Bool { @first < gap <= @last }

pub type Gaps {
  // They're in the order of their first items.
  pub readonly stretches: List<Stretch>,
  // A Fenwick tree of maximums: no stretch from `block_start(at)` to `at` ends after
  // `furthest[at]`. It lets a search pass over the stretches that ended before its gap.
  furthest: List<Size>,
  // How many stretches cross each gap, from 0 to the list's size.
  pub readonly counts: List<Int>,
  // The gaps that nothing crosses, in order. They include both ends of the list.
  pub readonly clean: List<Size>,
}
  claim are_in_order(@stretches)
  claim @furthest.size == @stretches.size and bounds_blocks(@furthest, @stretches)
  claim every gap, count in @counts { count == @stretches.count(stretch => stretch.crosses(gap)) }
  claim lists_zeros(@clean, @counts)
  claim @clean.size > 0 and @clean[0] == 0 and @clean[@clean.size - 1] == @counts.size - 1

pub spec fn are_in_order(stretches: [Stretch]) -> Bool {
  every j in 0..stretches.size {
    every i in 0..j { stretches[i].first <= stretches[j].first }
  }
}

pub spec fn is_rising(numbers: [Size]) -> Bool {
  every j in 0..numbers.size {
    every i in 0..j { numbers[i] < numbers[j] }
  }
}

spec fn bounds_blocks(furthest: [Size], stretches: [Stretch]) -> Bool {
  furthest.size <= stretches.size and every at, bound in furthest {
    every i in block_start(at)..at + 1 { stretches[i].last <= bound }
  }
}

spec fn lists_zeros(found: [Size], counts: [Int]) -> Bool {
  is_rising(found)
    and (every gap in found { gap < counts.size and counts[gap] == 0 })
    and every gap, count in counts { count != 0 or found.has(gap) }
}

pub fn Gaps.new(size: Size, take stretches: List<Stretch>) -> Gaps {
  proved require are_in_order(stretches) and every stretch in stretches { stretch.last < size }
  claim result.stretches == old stretches and result.counts.size == size + 1

  counts = crossing_counts(size, stretches)
  furthest = furthest_ends(stretches)
  clean = zeros(counts)
  Gaps { stretches, furthest, counts, clean }
}

fn crossing_counts(size: Size, stretches: [Stretch]) -> List<Int> {
  proved require every stretch in stretches { stretch.last < size }
  claim result.size == size + 1
  claim every gap, count in result { count == stretches.count(stretch => stretch.crosses(gap)) }

  // For each item, the stretches that start there, less those that end there.
  var changes = List.filled(size, 0)
  for at, stretch in stretches {
    invariant every item in 0..size {
      changes[item]
        == stretches[..at].count(each => each.crosses(item + 1))
          - stretches[..at].count(each => each.crosses(item))
    }

    changes[stretch.first] += 1
    changes[stretch.last] -= 1
  }

  var counts: List<Int> = [0]
  for item in 0..size {
    invariant counts.size == item + 1
    invariant every gap, count in counts { count == stretches.count(each => each.crosses(gap)) }

    counts.push(counts[item] + changes[item])
  }

  counts
}

fn zeros(counts: [Int]) -> List<Size> {
  claim lists_zeros(result, counts)

  var found = List<Size>()
  for gap, count in counts {
    if count == 0 { found.push(gap) }
  }

  found
}

fn block_start(at: Size) -> Size {
  claim result <= at

  at & (at + 1)
}

fn furthest_ends(stretches: [Stretch]) -> List<Size> {
  claim result.size == stretches.size and bounds_blocks(result, stretches)

  var furthest = List<Size>()
  for at, stretch in stretches {
    invariant furthest.size == at and bounds_blocks(furthest, stretches)

    // The rest of this block is made of smaller blocks, which are done.
    var last = stretch.last, end = at
    while end > block_start(at) {
      invariant 0 <= end <= at and every i in end..at + 1 { stretches[i].last <= last }

      last = max(last, furthest[end - 1])
      end = block_start(end - 1)
    }

    furthest.push(last)
  }

  furthest
}

// Returns the positions of the stretches that cross a gap, in order.
pub fn Gaps.crossing(self, gap: Size) -> List<Size> {
  claim is_rising(result)
  claim every at in result { at < @stretches.size and @stretches[at].crosses(gap) }
  claim every at, stretch in @stretches { not stretch.crosses(gap) or result.has(at) }
  claim result.size == @stretches.count(stretch => stretch.crosses(gap))

  var found = List<Size>(), end = @stretches.partition_point(stretch => stretch.first < gap)
  while end > 0 {
    invariant every at in found { end <= at < @stretches.size and @stretches[at].crosses(gap) }
    invariant every at in end..@stretches.size { not @stretches[at].crosses(gap) or found.has(at) }
    invariant found.size == @stretches[end..].count(stretch => stretch.crosses(gap))

    at = end - 1
    if @stretches[at].last >= gap { found.push(at) }
    end = if @furthest[at] < gap { block_start(at) } else { at }
  }

  found.reverse()
  found
}

pub fn Gaps.clean_at_or_before(self, gap: Size) -> Size {
  proved require gap < @counts.size
  claim result <= gap and @counts[result] == 0
  claim every passed in result + 1..gap + 1 { @counts[passed] != 0 }

  @clean[@clean.partition_point(clean => clean <= gap) - 1]
}

pub fn Gaps.clean_at_or_after(self, gap: Size) -> Size {
  proved require gap < @counts.size
  claim gap <= result < @counts.size and @counts[result] == 0
  claim every passed in gap..result { @counts[passed] != 0 }

  @clean[@clean.partition_point(clean => clean < gap)]
}
