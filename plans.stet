// Chooses where to cut a list so that each file is within a limit. It knows nothing about keys.
//
// A stretch that fits still fits when it's shortened. So filling files from the back gives the
// fewest, and also the earliest gap at which each cut can be. The cuts are then chosen from the
// front, each between that gap and the furthest that its file can reach.
//
// No stretch that's tried overlaps more than a few files of the plan. So that work is in proportion
// to the files' items, repeats included, and to the ties between the items of each file, since
// every lead is followed again in each file that holds its item.
//
// Before any of that, `first_misfit` in misfits.stet looks for a place that can't fit in any file,
// so that a refusal needn't wait for a huge plan of the earlier places. It usually takes time in
// proportion to the list and its leads. It's slower if it has to measure many places afresh, as
// pool.stet explains.

part misfits, pool, proofs/misfits, proofs/plans

import ./leads { are_valid, follow, is_closed, is_reached }
import ./loads { Load, adds_only_needs }
import ./positions { includes, is_rising, positions_where, size_of }
import ./splits { covers, is_as_good, is_no_worse_plan }

pub type Planner {
  pub readonly leads: [List<Size>],
  pub readonly places: [Size],
  // The items that each place has.
  owned: List<List<Size>>,
  pub readonly sizes: [Size],
  pub readonly limit: Size,
  pub readonly header: ProofOnly<List<Size>>,
  // The header's items and all that they lead to, in order.
  pub readonly full_header: List<Size>,
}
  claim are_valid(@leads) and @leads.size == @places.size == @owned.size == @sizes.size
  claim are_by_place(@owned, @places)
  claim is_rising(@full_header)
    and includes(@full_header, @header)
    and is_closed(@leads, @full_header)
  claim every item in @full_header { item < @leads.size and is_reached(@leads, @header, item) }

pub fn Planner.new(
  leads: [List<Size>],
  places: [Size],
  sizes: [Size],
  limit: Size,
  header: [Size],
) -> Planner {
  proved require are_valid(leads) and leads.size == places.size == sizes.size
  proved require every place in places { place < places.size }
  proved require every item in header { item < places.size }
  claim never panics
  claim result.leads == leads and result.places == places
  claim result.sizes == sizes and result.limit == limit and result.header == header

  var owned = List.filled(places.size, List<Size>())
  for item, place in places { owned[place].push(item) }

  Planner {
    leads,
    places,
    owned,
    sizes,
    limit,
    header: proof_only(header),
    full_header: follow(leads, header),
  }
}

// A load that has only the header. One can serve for any number of files in turn.
pub fn Planner.new_load(self) -> Load {
  claim never panics
  claim @is_load_for(result, 0, 0)

  Load.new(@full_header, @sizes)
}

// The items of this stretch's file, in order.
pub fn Planner.items_for(self, edit load: Load, start: Size, end: Size) -> List<Size> {
  proved require load.has_header(@full_header, @sizes) and start <= end <= @places.size
  claim never panics
  claim terminates
  claim @is_load_for(load, start, end) and is_rising(result)
  claim every item: Size { result.has(item) == load.items.has(item) }
  claim load.size == size_of(@sizes, result) and @fits(start, end) == (load.size <= @limit)

  @fill(edit load, start, end)
  var items = copy load.items
  items.sort_by_int(item => item)
  items
}

fn Planner.fill(self, edit load: Load, start: Size, end: Size) {
  proved require load.has_header(@full_header, @sizes) and start <= end <= @places.size
  claim never panics
  claim terminates
  claim @is_load_for(load, start, end) and @fits(start, end) == (load.size <= @limit)

  load.clear()
  for place in start..end {
    invariant @is_load_for(load, start, place)

    _ = @add(edit load, place)
  }

  proof load_decides(self, load, start, end)
}

// Whether a file for this stretch would fit. That of an empty stretch has only the header.
pub fn Planner.is_within_limit(self, start: Size, end: Size) -> Bool {
  proved require start <= end <= @places.size
  claim never panics
  claim terminates
  claim result == @fits(start, end)

  var load = @new_load()
  @fill(edit load, start, end)
  load.size <= @limit
}

// Finds the place at which a single file for the whole list would go over the limit.
pub fn Planner.first_overflow(self) -> Size? {
  claim never panics
  claim terminates
  claim if result is some(place) {
    place < @places.size and (place == 0 or @fits(0, place)) and not @fits(0, place + 1)
  } else {
    @all_fit_before(@places.size) and (@places.is_empty() or @fits(0, @places.size))
  }

  var load = @new_load()
  end = @latest_end(edit load, 0)
  if end < @owned.size { end } else { none }
}

// Returns the gaps at which the files start and end, from 0 to the list's size. `counts` says how
// many keys each gap carries.
pub fn Planner.bounds(self, counts: [Int]) -> List<Size> {
  proved require counts.size == @places.size + 1 and @all_fit_before(@places.size)
  claim never panics
  claim terminates
  claim @is_plan(result)
  claim every other: List<Size> {
    if @is_plan(other) { is_no_worse_plan(counts, result, other) }
  }

  var load = @new_load(), bounds: List<Size> = [0]
  earliest = @earliest_bounds(edit load)
  for at in 1..earliest.size {
    invariant bounds.size == at and @is_on_course(counts, earliest, bounds)

    latest = @latest_end(edit load, bounds[at - 1])
    proof has_choice(self, counts, earliest, bounds, latest)
    end = best_between(counts, earliest[at], latest)
    proof stays_on_course(self, counts, earliest, bounds, latest, end)
    bounds.push(end)
  }

  prove every other: List<Size> {
    if @is_plan(other) { is_no_worse_plan(counts, bounds, other) }
  } by {
    course_is_best(self, counts, earliest, bounds, other)
  }

  bounds
}

// The bounds of the plan that fills each file from the back.
fn Planner.earliest_bounds(self, edit load: Load) -> List<Size> {
  proved require load.has_header(@full_header, @sizes) and @all_fit_before(@places.size)
  claim never panics
  claim terminates
  claim load.has_header(@full_header, @sizes) and @are_earliest(result)

  var start = @owned.size, bounds: List<Size> = [start]
  while start > 0 {
    decreases start
    invariant bounds.size > 0 and bounds[0] == @places.size and bounds[bounds.size - 1] == start

    start = @earliest_start(edit load, start)
    bounds.push(start)
  }

  bounds.reverse()
  bounds
}

fn Planner.earliest_start(self, edit load: Load, end: Size) -> Size {
  proved require load.has_header(@full_header, @sizes) and @all_fit_before(@places.size)
  proved require 0 < end <= @places.size
  claim never panics
  claim terminates
  claim load.has_header(@full_header, @sizes) and @is_earliest_start(result, end)

  load.clear()
  for place in reverse 0..end {
    invariant @is_load_for(load, place, end) and @fits(place, end)

    is_within = @add(edit load, place)
    proof load_decides(self, load, place, end)
    if not is_within { return place + 1 }
  }

  0
}

fn Planner.latest_end(self, edit load: Load, start: Size) -> Size {
  proved require load.has_header(@full_header, @sizes) and start <= @places.size
  claim never panics
  claim terminates
  claim load.has_header(@full_header, @sizes) and @is_latest_end(start, result)

  load.clear()
  for place in start..@owned.size {
    invariant @is_load_for(load, start, place) and (place == start or @fits(start, place))

    is_within = @add(edit load, place)
    proof load_decides(self, load, start, place + 1)
    if not is_within { return place }
  }

  @owned.size
}

// Adds a place's items to a file, and returns whether it's still within the limit.
fn Planner.add(self, edit load: Load, place: Size) -> Bool {
  proved require load.is_complete(@leads, @sizes) and place < @places.size
  claim never panics
  claim terminates
  claim result == (load.size <= @limit)
    and load.is_complete(@leads, @sizes)
    and load.keeps_header(old load)
  claim includes(load.items, old load.items) and covers(@places, load.items, place, place + 1)
  claim adds_only_needs(@leads, old load.items, @owned[place], load.items)

  load.add(@owned[place], @leads, @sizes)
  load.size <= @limit
}

// The gap that carries the fewest keys, and of equals the latest.
fn best_between(counts: [Int], earliest: Size, latest: Size) -> Size {
  proved require earliest <= latest < counts.size
  claim never panics
  claim earliest <= result <= latest
  claim every gap in earliest..latest + 1 { is_as_good(counts, result, gap) }

  var best = earliest
  for gap in earliest..latest + 1 {
    if counts[gap] <= counts[best] { best = gap }
  }

  best
}

// The claims above are written in terms of these definitions.

// Whether a file could be made for this stretch.
pub spec fn Planner.fits(self, start: Int, end: Int) -> Bool {
  any file: List<Size> { @can_be_file(file, start, end) }
}

pub spec fn Planner.can_be_file(self, file: [Size], start: Int, end: Int) -> Bool {
  covers(@places, file, start, end)
    and includes(file, @full_header)
    and is_closed(@leads, file)
    and size_of(@sizes, file) <= @limit
}

pub spec fn Planner.all_fit_before(self, end: Int) -> Bool {
  every place in 0..end { @fits(place, place + 1) }
}

pub spec fn Planner.is_plan(self, bounds: [Size]) -> Bool {
  bounds.size > 0
    and bounds[0] == 0
    and bounds[bounds.size - 1] == @places.size
    and every at in 1..bounds.size {
      bounds[at - 1] < bounds[at] <= @places.size and @fits(bounds[at - 1], bounds[at])
    }
}
