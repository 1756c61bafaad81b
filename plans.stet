// Chooses where to cut a list so that each file is within a limit. It knows nothing about keys.
//
// A stretch that fits still fits when it's shortened. So filling files from the back gives the
// fewest, and also the earliest gap at which each cut can be. The cuts are then chosen from the
// front, each between that gap and the furthest that its file can reach.
//
// No stretch that's tried overlaps more than a few files of the plan, so the work is in proportion
// to the files.

import ./loads { Load }

pub data Planner {
  leads: [List<Size>],
  // The items that each place has.
  owned: [List<Size>],
  sizes: [Size],
  limit: Size,
}

// Finds the earliest place that's over the limit even in a file of its own.
pub fn Planner.first_misfit(self) -> Size? {
  // Places that fit together fit alone, so what they all need is only added up once for each file.
  var load = Load.new(@owned.size), is_known_to_fit = List.filled(@owned.size, false)
  for place, own in @owned {
    // Otherwise a long transaction could be added up again for each of its lines.
    if own is [only] and is_known_to_fit[only] { continue }
    if @add(edit load, place) { continue }

    // What this place added is only relied on if it now fits alone.
    for item in load.items { is_known_to_fit[item] = true }
    load.clear()
    if not @add(edit load, place) { return place }
  }

  none
}

// Returns the gaps at which the files start and end, from 0 to the list's size. `counts` says how
// many keys each gap carries. Every place has to fit.
pub fn Planner.bounds(self, counts: [Int]) -> List<Size> {
  var load = Load.new(@owned.size), bounds: List<Size> = [0]
  earliest = @earliest_bounds(edit load)
  for at in 1..earliest.size {
    latest = @latest_end(edit load, bounds[at - 1])
    bounds.push(best_between(counts, earliest[at], latest))
  }

  bounds
}

// The bounds of the plan that fills each file from the back.
fn Planner.earliest_bounds(self, edit load: Load) -> List<Size> {
  var start = @owned.size, bounds: List<Size> = [start]
  while start > 0 {
    start = @earliest_start(edit load, start)
    bounds.push(start)
  }

  bounds.reverse()
  bounds
}

fn Planner.earliest_start(self, edit load: Load, end: Size) -> Size {
  load.clear()
  var start = end
  while start > 0 and @add(edit load, start - 1) { start -= 1 }
  start
}

fn Planner.latest_end(self, edit load: Load, start: Size) -> Size {
  load.clear()
  var end = start
  while end < @owned.size and @add(edit load, end) { end += 1 }
  end
}

// Adds a place's items to a file, and returns whether it's still within the limit.
fn Planner.add(self, edit load: Load, place: Size) -> Bool {
  load.add(@owned[place], @leads, @sizes)
  load.size <= @limit
}

// The gap that carries the fewest keys, and of equals the latest.
fn best_between(counts: [Int], earliest: Size, latest: Size) -> Size {
  var best = earliest
  for gap in earliest..latest + 1 {
    if counts[gap] <= counts[best] { best = gap }
  }

  best
}
