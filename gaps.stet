// Counts and finds the extents that cross each gap of a list. It knows nothing about keys.

import ./positions { is_rising }

// An extent runs from its first item to its last, which it includes. It crosses the gaps between
// them.
pub data Extent { first: Size, last: Size } where first <= last

pub spec fn Extent.crosses(self, gap: Int) -> Bool { @first < gap <= @last }

pub type Gaps {
  // They're in the order of their first items.
  pub readonly extents: List<Extent>,
  // A Fenwick tree of maximums: no extent from `block_start(at)` to `at` ends after
  // `furthest[at]`. It lets a search pass over the extents that ended before its gap.
  furthest: List<Size>,
  // How many extents cross each gap, from 0 to the list's size.
  pub readonly counts: List<Int>,
  // The gaps that nothing crosses, in order. They include both ends of the list.
  pub readonly clean: List<Size>,
}
  claim are_in_order(@extents)
  claim @furthest.size == @extents.size and bounds_blocks(@furthest, @extents)
  claim every gap, count in @counts { count == @extents.count(extent => extent.crosses(gap)) }
  claim lists_zeros(@clean, @counts)
  claim @clean.size > 0 and @clean[0] == 0 and @clean[@clean.size - 1] == @counts.size - 1

pub spec fn are_in_order(extents: [Extent]) -> Bool {
  every j in 0..extents.size {
    every i in 0..j { extents[i].first <= extents[j].first }
  }
}

spec fn bounds_blocks(furthest: [Size], extents: [Extent]) -> Bool {
  furthest.size <= extents.size and every at, bound in furthest {
    every i in block_start(at)..at + 1 { extents[i].last <= bound }
  }
}

spec fn lists_zeros(found: [Size], counts: [Int]) -> Bool {
  is_rising(found)
    and (every gap in found { gap < counts.size and counts[gap] == 0 })
    and every gap, count in counts { count != 0 or found.has(gap) }
}

pub fn Gaps.new(size: Size, take extents: List<Extent>) -> Gaps {
  proved require are_in_order(extents) and every extent in extents { extent.last < size }
  claim result.extents == old extents and result.counts.size == size + 1

  counts = crossing_counts(size, extents)
  furthest = furthest_ends(extents)
  clean = zeros(counts)
  Gaps { extents, furthest, counts, clean }
}

fn crossing_counts(size: Size, extents: [Extent]) -> List<Int> {
  proved require every extent in extents { extent.last < size }
  claim result.size == size + 1
  claim every gap, count in result { count == extents.count(extent => extent.crosses(gap)) }

  // For each item, the extents that start there, less those that end there.
  var changes = List.filled(size, 0)
  for at, extent in extents {
    invariant every item in 0..size {
      changes[item]
        == extents[..at].count(each => each.crosses(item + 1))
          - extents[..at].count(each => each.crosses(item))
    }

    changes[extent.first] += 1
    changes[extent.last] -= 1
  }

  var counts: List<Int> = [0]
  for item in 0..size {
    invariant counts.size == item + 1
    invariant every gap, count in counts { count == extents.count(each => each.crosses(gap)) }

    counts.push(counts[item] + changes[item])
  }

  counts
}

fn zeros(counts: [Int]) -> List<Size> {
  claim lists_zeros(result, counts)

  var found = List<Size>()
  for gap, count in counts {
    if count == 0 { found.push(gap) }
  }

  found
}

fn block_start(at: Size) -> Size {
  claim result <= at

  at & (at + 1)
}

fn furthest_ends(extents: [Extent]) -> List<Size> {
  claim result.size == extents.size and bounds_blocks(result, extents)

  var furthest = List<Size>()
  for at, extent in extents {
    invariant furthest.size == at and bounds_blocks(furthest, extents)

    // The rest of this block is made of smaller blocks, which are done.
    var last = extent.last, end = at
    while end > block_start(at) {
      invariant 0 <= end <= at and every i in end..at + 1 { extents[i].last <= last }

      last = max(last, furthest[end - 1])
      end = block_start(end - 1)
    }

    furthest.push(last)
  }

  furthest
}

// Returns the positions of the extents that cross a gap, in order.
pub fn Gaps.crossing(self, gap: Size) -> List<Size> {
  claim is_rising(result)
  claim every at in result { at < @extents.size and @extents[at].crosses(gap) }
  claim every at, extent in @extents { not extent.crosses(gap) or result.has(at) }
  claim result.size == @extents.count(extent => extent.crosses(gap))

  var found = List<Size>(), end = @extents.partition_point(extent => extent.first < gap)
  while end > 0 {
    invariant every at in found { end <= at < @extents.size and @extents[at].crosses(gap) }
    invariant every at in end..@extents.size { not @extents[at].crosses(gap) or found.has(at) }
    invariant found.size == @extents[end..].count(extent => extent.crosses(gap))

    at = end - 1
    if @extents[at].last >= gap { found.push(at) }
    end = if @furthest[at] < gap { block_start(at) } else { at }
  }

  found.reverse()
  found
}

pub fn Gaps.clean_at_or_before(self, gap: Size) -> Size {
  proved require gap < @counts.size
  claim result <= gap and @counts[result] == 0
  claim every passed in result + 1..gap + 1 { @counts[passed] != 0 }

  @clean[@clean.partition_point(clean => clean <= gap) - 1]
}

pub fn Gaps.clean_at_or_after(self, gap: Size) -> Size {
  proved require gap < @counts.size
  claim gap <= result < @counts.size and @counts[result] == 0
  claim every passed in gap..result { @counts[passed] != 0 }

  @clean[@clean.partition_point(clean => clean < gap)]
}
