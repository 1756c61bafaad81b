// Looks for a place that's over the limit even in a file of its own. It's part of plans.stet, since
// it reads the Planner's private fields.
//
// Adding up a file for each place could take n * n steps. So only a place's new items are added up,
// which are those that no earlier place needed. For the old items that it needs, any ceiling on
// their size will do, if it leaves room for the new ones. It's estimated from the earlier places'
// ceilings, and the items are only measured, by pool.stet, if that's too high.

part of plans

// An item outside the header, and the first place that needed it.
data OldItem { item: Size, place: Size }

// What the places so far need.
data Seen {
  load: Load,
  // For each item in the load, apart from the header's, the first place that needed it.
  first_places: List<Size?>,
  // Those of the latest place. The list is reused, since making one each time would slow a plan.
  old_items: List<OldItem> = [],
}

// What's kept of a place that fits.
data Checked {
  // Its file is no larger than this.
  ceiling: Size,
  // Where in the pool to measure a later place that needs its items.
  slot: Slot,
}

// Finds the earliest such place.
pub fn Planner.first_misfit(self) -> Size? {
  claim never panics
  claim terminates
  claim if result is some(place) { place < @places.size and not @fits(place, place + 1) }
  claim @all_fit_before(result else @places.size)

  var seen = Seen { load: @new_load(), first_places: List.filled(@owned.size, none) }
  var checked = List.filled(@owned.size, Checked { ceiling: 0, slot: 0 }), pool = Pool {}
  for place, own in @owned {
    invariant @all_fit_before(place) and checked.size == @owned.size
    invariant @has_seen(seen, place) and @have_ceilings(checked[..place]) and @is_sound(pool)

    new_size = @visit(edit seen, place, own)
    room = @limit - new_size
    (old_ceiling, slot) =
      @ceiling_for(seen.old_items, room, seen.load.header_size, edit checked[..place], edit pool)
    if old_ceiling > room { return place }
    checked[place] = Checked { ceiling: Size(old_ceiling + new_size), slot }
  }

  none
}

// Divides what a place needs into old and new items. It leaves the old ones in `seen.old_items`,
// and returns the size of the new ones. This and `ceiling_for` are inline because every plan calls
// them for each place.
inline fn Planner.visit(self, edit seen: Seen, place: Size, own: [Size]) -> i128 {
  proved require place < @owned.size and own == @owned[place] and @has_seen(seen, place)
  claim never panics
  claim terminates
  claim @has_seen(seen, place + 1)
  claim @are_from_before(seen.old_items, place) and are_by_first_place(seen.old_items)
  claim 0 <= result <= seen.load.size and @old_items_decide(place, items_of(seen.old_items), result)

  spec before = seen.load.items
  old_count = seen.load.items.size
  old_size = seen.load.size
  seen.load.add(own, @leads, @sizes)
  new_items = seen.load.items[old_count..]
  @find_old_items(edit seen.old_items, own, new_items, seen.first_places)
  proof place_divides(
    self, place, before, seen.load.items, new_items, seen.first_places, seen.old_items,
  )
  proof division_decides(self, place, before, new_items, items_of(seen.old_items))
  spec earlier = seen.first_places
  for at in old_count..seen.load.items.size {
    invariant seen.first_places.size == earlier.size and every item, first in seen.first_places {
      if new_items[..at - old_count].has(item) { first == place } else { first == earlier[item] }
    }

    seen.first_places[seen.load.items[at]] = place
  }

  seen.load.size - old_size
}

// Lists the old items that a place owns or that its new ones lead to, in the order of their first
// places. `estimate` relies on that order.
fn Planner.find_old_items(
  self,
  edit found: List<OldItem>,
  own: [Size],
  new_items: [Size],
  first_places: [Size?],
) {
  proved require first_places.size == @leads.size
  proved require (every item in own { item < @leads.size })
    and every item in new_items { item < @leads.size }
  claim never panics
  claim @are_old_items(found, own, new_items, first_places) and are_by_first_place(found)

  found.clear()
  push_old(edit found, own, first_places)
  for at, item in new_items {
    invariant @are_old_items(found, own, new_items[..at], first_places)

    push_old(edit found, @leads[item], first_places)
  }

  if found.size > 1 { found.sort_by_int(each => each.place) }
}

fn push_old(edit found: List<OldItem>, items: [Size], first_places: [Size?]) {
  proved require every item in items { item < first_places.size }
  claim never panics
  claim every each: OldItem {
    found.has(each)
      == ((old found).has(each) or (items.has(each.item) and first_places[each.item] == each.place))
  }

  for item in items {
    if first_places[item] is some(place) { found.push(OldItem { item, place }) }
  }
}

// Finds a ceiling on the size of these items and the header, with all that they need. It's within
// `room` if any is. It comes with the slot that the items' place should be given.
inline fn Planner.ceiling_for(
  self,
  items: [OldItem],
  room: i128,
  header_size: i128,
  edit checked: [Checked],
  edit pool: Pool,
) -> (i128, Slot) {
  proved require 0 <= header_size == size_of(@sizes, @full_header) and @is_sound(pool)
  proved require @have_ceilings(checked)
    and @are_from_before(items, checked.size)
    and are_by_first_place(items)
  claim never panics
  claim terminates
  claim checked.size == old checked.size and @have_ceilings(checked) and @is_sound(pool)
  claim @can_hold(items_of(items), result.0)
  claim result.0 <= room or not @can_hold(items_of(items), room)

  proof header_decides(self, room)
  largest = items.max_by(each => checked[each.place].ceiling) else return (header_size, 0)
  estimate = @estimate(items, largest, checked, header_size)

  // Most of what they need is likely to be in the load of the largest place that they come from.
  edit slot = checked[largest.place].slot
  if estimate <= room { return (estimate, slot) }
  size = @measure(edit pool, edit slot, items.map(each => each.item), room)
  (size, slot)
}

// A ceiling on the size of these items and the header, with all that they need. It adds up those of
// their first places, so it's too high if two of those need the same thing.
fn Planner.estimate(
  self,
  items: [OldItem],
  largest: OldItem,
  checked: [Checked],
  header_size: i128,
) -> i128 {
  proved require 0 <= header_size == size_of(@sizes, @full_header) and items.has(largest)
  proved require @have_ceilings(checked) and @are_from_before(items, checked.size)
  proved require are_by_first_place(items)
  claim never panics
  claim @can_hold(items_of(items), result)

  // This is the usual case, as for a running total.
  if items.size == 1 { return checked[largest.place].ceiling }

  var total: i128 = checked[largest.place].ceiling, last_counted = largest.place
  spec var roots: [Size] = @owned[largest.place]
  for at, OldItem { item, place } in items {
    // The total is a ceiling for the places that have been counted, and they need the items so far.
    invariant @can_hold(roots, total) and 0 <= total <= (at + 1) * (1 << 56)
    invariant last_counted < @owned.size
      and includes(roots, @owned[last_counted])
      and includes(roots, @owned[largest.place])
    invariant every i in 0..at { is_reached(@leads, roots, items[i].item) }

    // Without this step, the last invariant takes a long search.
    prove is_reached(@leads, @owned[place], item) and is_reached(@leads, roots, largest.item)

    // A place's ceiling covers all the items that it was first to need, so it's only counted once.
    // Those items are next to each other, so it's enough to remember the last place that was.
    if place == largest.place or place == last_counted { continue }

    // Otherwise "x = x + rate" would count the rate again on each line.
    if @leads_to(largest.item, item) { continue }
    proof ceilings_add_up(self, roots, total, @owned[place], checked[place].ceiling)
    spec roots = roots + @owned[place]
    total += checked[place].ceiling - header_size
    last_counted = place
  }

  total
}

fn Planner.leads_to(self, item: Size, target: Size) -> Bool {
  proved require item < @leads.size
  claim never panics
  claim if result { @leads[item].has(target) }

  targets = @leads[item]
  targets.get(targets.partition_point(each => each < target)) == target
}
