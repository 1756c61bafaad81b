// The definitions and lemmas behind the claims in plans.stet.

part of plans

spec fn are_by_place(owned: [List<Size>], places: [Size]) -> Bool {
  (every item, place in places { place < owned.size and owned[place].has(item) })
    and every place, own in owned {
      every item in own { item < places.size and places[item] == place }
    }
}

// Whether a load is the smallest file for this stretch.
pub spec fn Planner.is_load_for(self, load: Load, start: Int, end: Int) -> Bool {
  load.is_complete(@leads, @sizes)
    and load.has_header(@full_header, @sizes)
    and covers(@places, load.items, start, end)
    and every other: List<Size> {
      if covers(@places, other, start, end)
          and includes(other, @full_header)
          and is_closed(@leads, other) {
        includes(other, load.items)
      }
    }
}

proof fn part_is_no_larger(sizes: [Size], part: [Size], whole: [Size]) {
  require part.all_distinct(item => item), includes(whole, part)
  decreases part.size
  claim size_of(sizes, part) <= size_of(sizes, whole)

  if part.last() is some(last) and whole.find(last) is some(at) {
    part_is_no_larger(sizes, part[..part.size - 1], whole.without(at))
  }
}

proof fn load_decides(planner: Planner, load: Load, start: Int, end: Int) {
  require planner.is_load_for(load, start, end)
  claim planner.fits(start, end) == (load.size <= planner.limit)

  prove every file: List<Size> {
    if planner.can_be_file(file, start, end) { load.size <= planner.limit }
  } by {
    part_is_no_larger(planner.sizes, load.items, file)
  }
}

spec fn Planner.is_earliest_start(self, start: Int, end: Int) -> Bool {
  0 <= start < end <= @places.size
    and @fits(start, end)
    and (start == 0 or not @fits(start - 1, end))
}

spec fn Planner.is_latest_end(self, start: Int, end: Int) -> Bool {
  start <= end <= @places.size
    and (end == start or @fits(start, end))
    and (end == @places.size or not @fits(start, end + 1))
}

spec fn Planner.are_earliest(self, bounds: [Size]) -> Bool {
  bounds.size > 0
    and bounds[0] == 0
    and bounds[bounds.size - 1] == @places.size
    and every at in 1..bounds.size { @is_earliest_start(bounds[at - 1], bounds[at]) }
}

proof fn shorter_fits(planner: Planner, start: Int, end: Int, from: Int, to: Int) {
  claim if planner.fits(start, end) and start <= from and to <= end { planner.fits(from, to) }
}

// Whether the bounds so far leave the rest able to fit in the fewest files, and each was the best
// of those that did.
spec fn Planner.is_on_course(self, counts: [Int], earliest: [Size], bounds: [Size]) -> Bool {
  0 < bounds.size <= earliest.size
    and bounds[0] == 0
    and (every at, gap in bounds { earliest[at] <= gap <= @places.size })
    and (bounds.size == earliest.size or bounds[bounds.size - 1] < earliest[bounds.size])
    and every at in 1..bounds.size {
      @is_best_end(counts, bounds[at - 1], earliest[at], bounds[at])
    }
}

spec fn Planner.is_best_end(self, counts: [Int], start: Int, earliest: Int, end: Int) -> Bool {
  start < end and @fits(start, end) and every gap in earliest..@places.size + 1 {
    if @fits(start, gap) { is_as_good(counts, end, gap) }
  }
}

proof fn has_choice(
  planner: Planner,
  counts: [Int],
  earliest: [Size],
  bounds: [Size],
  latest: Size,
) {
  require planner.are_earliest(earliest), planner.is_on_course(counts, earliest, bounds)
  require bounds.size < earliest.size, planner.is_latest_end(bounds[bounds.size - 1], latest)
  claim earliest[bounds.size] <= latest

  // This file starts no earlier than the one that was filled from the back, so it reaches as far.
  shorter_fits(
    planner,
    earliest[bounds.size - 1],
    earliest[bounds.size],
    bounds[bounds.size - 1],
    latest + 1,
  )
}

proof fn stays_on_course(
  planner: Planner,
  counts: [Int],
  earliest: [Size],
  bounds: [Size],
  latest: Size,
  end: Size,
) {
  require planner.are_earliest(earliest), planner.is_on_course(counts, earliest, bounds)
  require bounds.size < earliest.size, planner.is_latest_end(bounds[bounds.size - 1], latest)
  require earliest[bounds.size] <= end <= latest
  require every gap in earliest[bounds.size]..latest + 1 { is_as_good(counts, end, gap) }
  claim planner.is_on_course(counts, earliest, bounds + [end])

  at = bounds.size
  start = bounds[at - 1]

  // If this file could reach the next one's earliest end, that one could have started earlier.
  if at + 1 < earliest.size {
    prove planner.is_earliest_start(earliest[at], earliest[at + 1])
    shorter_fits(planner, start, end, earliest[at] - 1, earliest[at + 1])
    prove end < earliest[at + 1]
  }
}

// No plan's last `count` files start before those of the plan that's filled from the back.
proof fn none_is_earlier(planner: Planner, earliest: [Size], other: [Size], count: Int) {
  require planner.are_earliest(earliest), planner.is_plan(other)
  require 0 <= count < earliest.size, count < other.size
  decreases count
  claim earliest[earliest.size - 1 - count] <= other[other.size - 1 - count]

  if count > 0 {
    none_is_earlier(planner, earliest, other, count - 1)
    ours = earliest.size - count
    theirs = other.size - count

    // If their file started earlier, ours could have taken one more place.
    shorter_fits(planner, other[theirs - 1], other[theirs], earliest[ours - 1] - 1, earliest[ours])
  }
}

proof fn course_is_best(
  planner: Planner,
  counts: [Int],
  earliest: [Size],
  bounds: [Size],
  other: [Size],
) {
  require planner.are_earliest(earliest), planner.is_on_course(counts, earliest, bounds)
  require bounds.size == earliest.size, planner.is_plan(other)
  claim is_no_worse_plan(counts, bounds, other)

  if other.size < earliest.size {
    none_is_earlier(planner, earliest, other, other.size - 1)
  } else if other.size == earliest.size {
    prove every at in 1..bounds.size {
      if bounds[at - 1] == other[at - 1] { is_as_good(counts, bounds[at], other[at]) }
    } by {
      none_is_earlier(planner, earliest, other, other.size - 1 - at)
    }
  }
}

// Some stretch of any plan has this place, and a part of a stretch that fits would fit too.
pub proof fn misfit_stops_every_plan(planner: Planner, place: Size) {
  require place < planner.places.size, not planner.fits(place, place + 1)
  claim every bounds: List<Size> { not planner.is_plan(bounds) }

  prove every bounds: List<Size> { not planner.is_plan(bounds) } by {
    if planner.is_plan(bounds) and bounds.find_where(gap => gap > place) is some(at) {
      shorter_fits(planner, bounds[at - 1], bounds[at], place, place + 1)
    }
  }
}

pub proof fn empty_header_stays_empty(planner: Planner) {
  claim planner.full_header.is_empty() == (planner.header.size == 0)
}
