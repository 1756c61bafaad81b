// Looks for a place that's over the limit even in a file of its own.
//
// Adding up a file for each place could take n * n steps. So only a place's new items are added up,
// which are those that no earlier place needed. For the old items that it needs, any ceiling on
// their size will do, if it leaves room for the new ones. It's estimated from the earlier places'
// ceilings, and the items are only measured if that's too high.

part of plans

// An item outside the header, and the first place that needed it.
data OldItem { item: Size, place: Size }

// Finds the earliest such place.
pub fn Planner.first_misfit(self) -> Size? {
  claim never panics
  claim terminates
  claim if result is some(place) { place < @places.size and not @fits(place, place + 1) }
  claim @all_fit_before(result else @places.size)

  // All that the places so far need, and the first of them to need each item.
  var seen = @new_load()
  var first_places: List<Size?> = List.filled(@owned.size, none)

  // For each of those places, a ceiling on its file's size, and the pool's slot that's best for it.
  var ceilings: List<Size> = List.filled(@owned.size, 0)
  var slots: List<Slot> = List.filled(@owned.size, 0)
  var pool = Pool {}, old_items = List<OldItem>()
  for place, own in @owned {
    invariant @all_fit_before(place) and @are_ceilings(ceilings, place)
    invariant slots.size == @owned.size and @is_sound(pool)
    invariant seen.is_complete(@leads, @sizes) and seen.has_header(@full_header, @sizes)
    invariant @are_first_places(first_places, place) and @has_only_seen(first_places, seen.items)

    spec before = seen.items
    old_count = seen.items.size
    old_size = seen.size
    seen.add(own, @leads, @sizes)
    new_items = seen.items[old_count..]
    new_size = seen.size - old_size
    room = @limit - new_size

    @find_old_items(edit old_items, own, new_items, first_places)
    spec old_ones = items_of(old_items)
    proof place_divides(self, place, before, seen.items, new_items, first_places, old_items)
    prove new_size == size_of(@sizes, new_items)
    proof header_decides(self, room)
    var ceiling = seen.header_size, slot: Slot = 0
    if old_items.max_by(each => ceilings[each.place]) is some(largest) {
      ceiling = @estimate(old_items, largest, ceilings, seen.header_size)
      if ceiling > room {
        items = old_items.map(each => each.item)
        ceiling = @measure(edit pool, edit slots[largest.place], items, room)
      }

      slot = slots[largest.place]
    }

    proof old_items_decide(self, place, before, new_items, old_ones, ceiling)
    if ceiling > room { return place }
    ceilings[place] = Size(ceiling + new_size)
    slots[place] = slot
    spec earlier = first_places
    for at, item in new_items {
      invariant first_places.size == earlier.size and every each, first in first_places {
        if new_items[..at].has(each) { first == place } else { first == earlier[each] }
      }

      first_places[item] = place
    }
  }

  none
}

// Lists the old items that a place owns or that its new ones lead to, by their first places. It's
// given the list to fill, since making one for each place would slow every plan.
fn Planner.find_old_items(
  self,
  edit found: List<OldItem>,
  own: [Size],
  new_items: [Size],
  first_places: [Size?],
) {
  proved require first_places.size == @leads.size
  proved require (every item in own { item < @leads.size })
    and every item in new_items { item < @leads.size }
  claim never panics
  claim @are_old_items(found, own, new_items, first_places)

  found.clear()
  push_old(edit found, own, first_places)
  for at, item in new_items {
    invariant @are_old_items(found, own, new_items[..at], first_places)

    push_old(edit found, @leads[item], first_places)
  }

  if found.size > 1 { found.sort_by_int(each => each.place) }
}

fn push_old(edit found: List<OldItem>, items: [Size], first_places: [Size?]) {
  proved require every item in items { item < first_places.size }
  claim never panics
  claim every each: OldItem {
    found.has(each)
      == ((old found).has(each) or (items.has(each.item) and first_places[each.item] == each.place))
  }

  for item in items {
    if first_places[item] is some(place) { found.push(OldItem { item, place }) }
  }
}

// A ceiling on the size of these items and the header, with all that they need. It adds up those of
// their first places, so it's too high if two of those need the same thing.
fn Planner.estimate(
  self,
  items: [OldItem],
  largest: OldItem,
  ceilings: [Size],
  header_size: i128,
) -> i128 {
  proved require 0 <= header_size == size_of(@sizes, @full_header) and items.has(largest)
  proved require ceilings.size == @owned.size
    and every each in items { @has_ceiling(each, ceilings) }
  claim never panics
  claim @can_hold(items_of(items), result)

  var total: i128 = ceilings[largest.place], counted = largest.place
  spec var roots: [Size] = @owned[largest.place]
  for at, OldItem { item, place } in items {
    // The total is a ceiling for the places that have been counted, and they need the items so far.
    invariant @can_hold(roots, total) and 0 <= total <= (at + 1) * (1 << 56)
    invariant counted < @owned.size
      and includes(roots, @owned[counted])
      and includes(roots, @owned[largest.place])
    invariant every i in 0..at { is_reached(@leads, roots, items[i].item) }

    if place == largest.place or place == counted { continue }

    // Otherwise "x = x + rate" would count the rate again on each line.
    if @leads_to(largest.item, item) { continue }
    proof ceilings_add_up(self, roots, total, @owned[place], ceilings[place])
    spec roots = roots + @owned[place]
    total += ceilings[place] - header_size
    counted = place
  }

  total
}

fn Planner.leads_to(self, item: Size, target: Size) -> Bool {
  proved require item < @leads.size
  claim never panics
  claim if result { @leads[item].has(target) }

  targets = @leads[item]
  targets.get(targets.partition_point(each => each < target)) == target
}
