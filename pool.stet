// Measures items for the search in misfits.stet, when its estimate of them is too high.
//
// Related places need much the same, so each is measured on top of what the last one left in a
// load. That may count too much, but any size that's within the room will do. Only if it isn't are
// the items measured by themselves. That takes time in proportion to all that they need, so it's
// slow if it happens often, as when more unrelated places take turns than there are loads.

part of plans

// A pool has several loads, so that unrelated places can take turns. More would cost memory, since
// each has a flag for every item.
const slot_count = 16

// The position of a load in the pool.
type Slot = u8 where it < slot_count

data Pool {
  // They're made as they're needed.
  loads: List<Load> = [],
  // The load that was made or cleared last.
  newest: Slot = 0,
  // The exact size of each list of items that has been measured by itself.
  known_sizes: Map<List<Size>, i128> = Map(),
}

// Finds a ceiling for these items that's within `room`, if there is one. It tries three ways,
// cheapest first. `slot` is where related items were measured, and changes if these go elsewhere.
fn Planner.measure(self, edit pool: Pool, edit slot: Slot, items: [Size], room: i128) -> i128 {
  proved require @is_sound(pool) and every item in items { item < @leads.size }
  claim never panics
  claim terminates
  claim @is_sound(pool) and @can_hold(items, result)
  claim result <= room or not @can_hold(items, room)

  pool.known_size_within(items, room)
    else @measure_on_top(edit pool, edit slot, items, room)
    else @measure_alone(edit pool, edit slot, items)
}

fn Pool.known_size_within(self, items: [Size], room: i128) -> i128? {
  size = try @known_sizes.get(items)
  if size <= room { size } else { none }
}

// Adds the items to a load that's in use, and returns its size if that's still within `room`.
fn Planner.measure_on_top(
  self,
  edit pool: Pool,
  edit slot: Slot,
  items: [Size],
  room: i128,
) -> i128? {
  proved require @is_sound(pool) and every item in items { item < @leads.size }
  claim never panics
  claim terminates
  claim @is_sound(pool) and if result is some(size) { size <= room and @can_hold(items, size) }

  if edit pool.loads.get(slot) is some(load) and load.size <= room {
    load.add(items, @leads, @sizes)
    if load.size <= room { return load.size }
  }

  // That load is too full, but a related place may have begun the newest one for the same reason.
  // An unrelated place may have too, so `try_add` leaves it as it was if these items don't fit.
  edit newest = pool.loads.get(pool.newest) else return none
  if not newest.try_add(items, @leads, @sizes, room) { return none }
  slot = pool.newest
  newest.size
}

// Returns the items' exact size, and remembers it. It uses a new load, or else clears the oldest.
fn Planner.measure_alone(self, edit pool: Pool, edit slot: Slot, items: [Size]) -> i128 {
  proved require @is_sound(pool) and every item in items { item < @leads.size }
  claim never panics
  claim terminates
  claim @is_sound(pool) and @can_hold(items, result) and not @can_hold(items, result - 1)

  if pool.loads.size < slot_count {
    pool.newest = u8(pool.loads.size)
    pool.loads.push(@new_load())
  } else {
    pool.newest = (pool.newest + 1) % slot_count
  }

  slot = pool.newest
  edit load = pool.loads[slot]
  load.clear()
  load.add(items, @leads, @sizes)
  proof fresh_load_is_smallest(self, load, items)
  pool.known_sizes[items] = load.size
  load.size
}
