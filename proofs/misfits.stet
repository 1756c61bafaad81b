// The definitions and lemmas behind the claims in misfits.stet and pool.stet.

part of plans

// Whether some file of at most this size has these items and the header, and all that they lead to.
spec fn Planner.can_hold(self, items: [Size], size: Int) -> Bool {
  any file: List<Size> { @holds(file, items, size) }
}

spec fn Planner.holds(self, file: [Size], items: [Size], size: Int) -> Bool {
  includes(file, items)
    and includes(file, @full_header)
    and is_closed(@leads, file)
    and size_of(@sizes, file) <= size
}

spec fn Planner.have_ceilings(self, checked: [Checked]) -> Bool {
  checked.size <= @owned.size
    and every place, each in checked { @can_hold(@owned[place], each.ceiling) }
}

// Whether this is what the places before `end` need.
spec fn Planner.has_seen(self, seen: Seen, end: Int) -> Bool {
  seen.load.is_complete(@leads, @sizes)
    and seen.load.has_header(@full_header, @sizes)
    and @are_first_places(seen.first_places, end)
    and @has_only_seen(seen.first_places, seen.load.items)
}

// Whether each item's first place is before `end`, and needs it.
spec fn Planner.are_first_places(self, first_places: [Size?], end: Int) -> Bool {
  end <= first_places.size == @owned.size and every item, first in first_places {
    if first is some(place) { place < end and is_reached(@leads, @owned[place], item) }
  }
}

// Whether the items with first places are those that have been seen, apart from the header's.
spec fn Planner.has_only_seen(self, first_places: [Size?], seen: [Size]) -> Bool {
  every item, first in first_places {
    (first is not none) == (seen.has(item) and not @full_header.has(item))
  }
}

// Whether each of these items has a place before `end` that needs it.
spec fn Planner.are_from_before(self, old_items: [OldItem], end: Int) -> Bool {
  end <= @owned.size and every each in old_items {
    each.item < @leads.size
      and each.place < end
      and is_reached(@leads, @owned[each.place], each.item)
  }
}

spec fn are_by_first_place(old_items: [OldItem]) -> Bool {
  every at in 1..old_items.size { old_items[at - 1].place <= old_items[at].place }
}

spec fn items_of(old_items: [OldItem]) -> [Size] { old_items.map(each => each.item) }

// Whether an item is among a place's own, or one of its new items leads straight to it.
spec fn Planner.is_next(self, own: [Size], new_items: [Size], item: Size) -> Bool {
  own.has(item) or any each in new_items { each < @leads.size and @leads[each].has(item) }
}

spec fn Planner.are_old_items(
  self,
  found: [OldItem],
  own: [Size],
  new_items: [Size],
  first_places: [Size?],
) -> Bool {
  every each: OldItem {
    found.has(each)
      == (each.item < first_places.size
        and first_places[each.item] == each.place
        and @is_next(own, new_items, each.item))
  }
}

spec fn Planner.is_sound(self, pool: Pool) -> Bool {
  pool.loads.size <= slot_count
    and (every load in pool.loads {
      load.is_complete(@leads, @sizes) and load.has_header(@full_header, @sizes)
    })
    and every items, size in pool.known_sizes { @can_hold(items, size) }
}

// These items in order, each of them once. "Some file" in a claim means a List, which has a limit
// on its length. Two lists that are joined may be over that limit, but this never is.
spec fn Planner.as_file(self, items: [Size]) -> [Size] {
  positions_where(@leads.size, item => items.has(item))
}

// Taking a part out of a list leaves it smaller by at least that part's size.
proof fn rest_is_smaller(sizes: [Size], whole: [Size], part: [Size], rest: [Size]) {
  require part.all_distinct(item => item), includes(whole, part)
  require rest == whole.filter(item => not part.has(item))
  claim size_of(sizes, rest) + size_of(sizes, part) <= size_of(sizes, whole)

  taken = whole.filter(item => part.has(item))
  part_is_no_larger(sizes, part, taken)
}

// The file of two closed sets is no larger than they are together.
proof fn union_holds(planner: Planner, parts: [Size], items: [Size], size: Int) {
  require is_closed(planner.leads, parts),
    includes(parts, planner.full_header),
    includes(parts, items)
  require size_of(planner.sizes, parts) <= size, every item in items { item < planner.leads.size }
  claim planner.can_hold(items, size)

  part_is_no_larger(planner.sizes, planner.as_file(parts), parts)
}

// Two files can be made into one, which only needs one header.
proof fn ceilings_add_up(planner: Planner, items: [Size], size: Int, more: [Size], more_size: Int) {
  require planner.can_hold(items, size), planner.can_hold(more, more_size)
  require every item in items { item < planner.leads.size },
    every item in more { item < planner.leads.size }

  spec total = size + more_size - size_of(planner.sizes, planner.full_header)

  claim planner.can_hold(items + more, total) and size <= total

  prove every first: List<Size> {
    every second: List<Size> {
      if planner.holds(first, items, size) and planner.holds(second, more, more_size) {
        planner.can_hold(items + more, total) and size <= total
      }
    }
  } by {
    rest = second.filter(item => not planner.full_header.has(item))
    rest_is_smaller(planner.sizes, second, planner.full_header, rest)
    prove every item: Size {
      (first + rest).has(item) == (first.has(item) or second.has(item))
    }

    union_holds(planner, first + rest, items + more, total)
  }
}

proof fn header_decides(planner: Planner, room: Int) {
  spec size = size_of(planner.sizes, planner.full_header)

  claim planner.can_hold([], size) and (size <= room or not planner.can_hold([], room))

  prove every file: List<Size> {
    if planner.holds(file, [], room) { size <= room }
  } by {
    part_is_no_larger(planner.sizes, planner.full_header, file)
  }
}

proof fn fresh_load_is_smallest(planner: Planner, load: Load, items: [Size]) {
  require load.is_complete(planner.leads, planner.sizes)
  require adds_only_needs(planner.leads, planner.full_header, items, load.items)
  claim not planner.can_hold(items, load.size - 1)

  prove every file: List<Size> { not planner.holds(file, items, load.size - 1) } by {
    if planner.holds(file, items, load.size - 1) {
      part_is_no_larger(planner.sizes, load.items, file)
    }
  }
}

// Whether a place's file is the header, these new items, these old ones and all that they lead to.
// `before` has all but the new ones.
spec fn Planner.divides(
  self,
  place: Size,
  before: [Size],
  new_items: [Size],
  old_items: [Size],
) -> Bool {
  place < @owned.size
    and is_closed(@leads, before)
    and includes(before, @full_header)
    and includes(before, old_items)
    and new_items.all_distinct(item => item)
    and (every item in new_items {
      item < @leads.size and not before.has(item) and is_reached(@leads, @owned[place], item)
    })
    and (every item in old_items {
      item < @leads.size and is_reached(@leads, @owned[place], item)
    })
    and every item: Size {
      if @is_next(@owned[place], new_items, item) {
        @full_header.has(item) or new_items.has(item) or old_items.has(item)
      }
    }
}

proof fn place_divides(
  planner: Planner,
  place: Size,
  before: List<Size>,
  after: List<Size>,
  new_items: [Size],
  first_places: [Size?],
  old_items: [OldItem],
) {
  require place < planner.owned.size, first_places.size == planner.leads.size
  require after == before + new_items,
    after.all_distinct(item => item),
    every item in after { item < planner.leads.size }
  require is_closed(planner.leads, before), includes(before, planner.full_header)
  require is_closed(planner.leads, after), includes(after, planner.owned[place])
  require adds_only_needs(planner.leads, before, planner.owned[place], after)
  require planner.has_only_seen(first_places, before)
  require planner.are_old_items(old_items, planner.owned[place], new_items, first_places)
  claim planner.divides(place, before, new_items, items_of(old_items))

  own = planner.owned[place]
  prove every other: List<Size> {
    if includes(other, own) and is_closed(planner.leads, other) { includes(other, new_items) }
  } by {
    both = planner.as_file(other + before)
    prove is_closed(planner.leads, both) and includes(both, before) and includes(both, own)
  }

  prove every each in old_items {
    before.has(each.item) and is_reached(planner.leads, own, each.item)
  }

  prove every item: Size {
    if planner.is_next(own, new_items, item) {
      planner.full_header.has(item) or new_items.has(item) or items_of(old_items).has(item)
    }
  } by {
    prove after.has(item)
    if first_places[item] is some(first) { prove old_items.has(OldItem { item, place: first }) }
  }
}

// Whether a place fits exactly when its old items fit in the room that its new ones leave, and any
// ceiling for the old items gives one for the place.
spec fn Planner.old_items_decide(self, place: Size, old_items: [Size], new_size: Int) -> Bool {
  room = @limit - new_size
  place < @owned.size
    and (if @fits(place, place + 1) { @can_hold(old_items, room) })
    and every ceiling: Int {
      if @can_hold(old_items, ceiling) {
        ceiling + new_size >= 0
          and @can_hold(@owned[place], ceiling + new_size)
          and (ceiling > room or @fits(place, place + 1))
      }
    }
}

proof fn division_decides(
  planner: Planner,
  place: Size,
  before: [Size],
  new_items: [Size],
  old_items: [Size],
) {
  require planner.divides(place, before, new_items, old_items)

  spec new_size = size_of(planner.sizes, new_items)
  spec room = planner.limit - new_size

  claim planner.old_items_decide(place, old_items, new_size)

  own = planner.owned[place]
  prove every ceiling: Int {
    every file: List<Size> {
      if planner.holds(file, old_items, ceiling) { planner.can_hold(own, ceiling + new_size) }
    }
  } by {
    union_holds(planner, file + new_items, own, ceiling + new_size)
  }

  prove every file: List<Size> {
    if planner.holds(file, own, planner.limit) { planner.can_be_file(file, place, place + 1) }
  }

  prove every file: List<Size> {
    if planner.can_be_file(file, place, place + 1) { planner.can_hold(old_items, room) }
  } by {
    prove includes(file, own)
    prove includes(file, new_items) and includes(file, old_items)
    rest = file.filter(item => not new_items.has(item))
    rest_is_smaller(planner.sizes, file, new_items, rest)
    kept = planner.as_file(rest.filter(item => before.has(item)))
    prove kept.all_distinct(item => item)
    prove every item: Size {
      kept.has(item) == (item < planner.leads.size and file.has(item) and before.has(item))
    }

    prove includes(rest, kept)
    part_is_no_larger(planner.sizes, kept, rest)
    prove planner.holds(kept, old_items, room)
  }
}
