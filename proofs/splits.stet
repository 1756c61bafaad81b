// The lemmas behind the claims of `plan_split`. They restate in terms of mentions what places.stet
// and plans.stet claim in terms of leads.

part of cleancuts

// The items that are in a set, or else aren't once-only.
spec fn Ties.padded(self, marks: [Size], items: [Size]) -> [Size] {
  positions_where(@size, item => items.has(item) or not is_once_only(@mentions(), marks, item))
}

proof fn once_only_spreads<K: Key + Copy + Owned>(mentions: [Mention<K>], marks: [Size]) {
  claim every at in 0..mentions.size {
    every needed in 0..mentions.size {
      if needs(mentions, at, needed) and is_once_only(mentions, marks, mentions[needed].item) {
        is_once_only(mentions, marks, mentions[at].item)
      }
    }
  }
}

proof fn once_only_leads_to_mark<K: Key + Copy + Owned>(ties: Ties<K>, marks: [Size]) {
  claim every item: Size {
    leads_to_mark(ties.leads, marks, item) == is_once_only(ties.mentions(), marks, item)
  }
}

// Both say that the set and the rest of the list each stand alone, given the items that may repeat.
proof fn closed_splits_no_group<K: Key + Copy + Owned>(
  ties: Ties<K>,
  marks: [Size],
  partners: [List<Size>],
  items: [Size],
) {
  require are_valid(partners), are_partners(ties.leads, marks, partners)
  claim is_closed(partners, items) == splits_no_group(ties.mentions(), marks, items)

  mentions = ties.mentions()
  inside = ties.padded(marks, items)
  outside = ties.padded(marks, all_but(ties.size, items))
  once_only_leads_to_mark(ties, marks)
  once_only_spreads(mentions, marks)
  prove every mention in mentions { mention.item < ties.size }
  prove every item, targets in ties.leads {
    every target in targets {
      if leads_to_mark(ties.leads, marks, target) { leads_to_mark(ties.leads, marks, item) }
    }
  }

  prove is_closed(partners, items)
    == (is_closed(ties.leads, inside) and is_closed(ties.leads, outside))
  prove splits_no_group(mentions, marks, items)
    == (stands_alone(mentions, inside) and stands_alone(mentions, outside))
}

proof fn partners_make_groups<K: Key + Copy + Owned>(
  ties: Ties<K>,
  marks: [Size],
  partners: [List<Size>],
) {
  require are_valid(partners), are_partners(ties.leads, marks, partners)
  claim every item: Size {
    every other: Size {
      is_reached(partners, [item], other) == are_grouped(ties.mentions(), marks, item, other)
    }
  }

  prove every items: List<Size> {
    is_closed(partners, items) == splits_no_group(ties.mentions(), marks, items)
  } by {
    closed_splits_no_group(ties, marks, partners, items)
  }
}

spec fn Ties.split_of(self, planner: Planner) -> Split<K> {
  Split {
    mentions: @mentions(),
    places: planner.places,
    sizes: planner.sizes,
    limit: planner.limit,
    header: planner.header,
  }
}

// Whether these are the files for the first stretches between these bounds.
spec fn are_right<K: Key + Copy + Owned>(split: Split<K>, files: [File], bounds: [Size]) -> Bool {
  files.size < bounds.size and every at, file in files {
    file.stretch.start == bounds[at]
      and file.stretch.end == bounds[at + 1]
      and is_right(split, file)
  }
}

proof fn full_header_has_mark<K: Key + Copy + Owned>(
  ties: Ties<K>,
  planner: Planner,
  marks: [Size],
) {
  require planner.leads == ties.leads
  claim (any mark in marks { planner.full_header.has(mark) })
    == any item in planner.header { is_once_only(ties.mentions(), marks, item) }

  mentions = ties.mentions()
  kept = planner.full_header.filter(item => not is_once_only(mentions, marks, item))
  if every item in planner.header { not is_once_only(mentions, marks, item) } {
    // The full header would still stand alone without its once-only items, so it has none.
    once_only_spreads(mentions, marks)
    prove stands_alone(mentions, kept) and includes(kept, planner.header)
  }
}

proof fn planner_has_same_plans<K: Key + Copy + Owned>(ties: Ties<K>, planner: Planner) {
  require planner.leads == ties.leads

  spec split = ties.split_of(planner)

  claim every start: Int {
    every end: Int { planner.fits(start, end) == split.fits(start, end) }
  }

  claim every bounds: List<Size> { planner.is_plan(bounds) == split.is_plan(bounds) }
}

proof fn load_has_right_items<K: Key + Copy + Owned>(
  ties: Ties<K>,
  planner: Planner,
  load: Load,
  items: [Size],
  start: Size,
  end: Size,
) {
  require planner.leads == ties.leads, planner.is_load_for(load, start, end), is_rising(items)
  require every item: Size { items.has(item) == load.items.has(item) }
  claim ties.split_of(planner).are_items_for(items, start, end)
}

proof fn has_one_home<K: Key + Copy + Owned>(
  split: Split<K>,
  marks: [Size],
  files: [File],
  item: Size,
) {
  require split.places.size <= Size.max_items()
  require are_places(split.mentions, marks, split.places), item < split.places.size
  require files.size <= 1
    or every each in split.header { not is_once_only(split.mentions, marks, each) }
  require split.is_plan(bounds_of(files)),
    every file in files { file.items.size <= Size.max_items() }
  require every at, file in files {
    file.stretch.start == bounds_of(files)[at] and is_right(split, file)
  }

  claim any file in files { file.owns(item) }
  claim has_no_second_home(files, item, is_once_only(split.mentions, marks, item))

  bounds = bounds_of(files)
  prove every at, file in files { file.stretch.end == bounds[at + 1] }
  bounds_rise(split, bounds)
  if bounds.find_where(gap => gap > split.places[item]) is some(at) {
    prove files[at - 1].owns(item)
  }

  if files.size > 1 and is_once_only(split.mentions, marks, item) {
    prove every file in files {
      if file.items.has(item) { file.owns(item) }
    } by {
      once_only_stays_home(split, marks, file.items, file.stretch, item)
    }
  }
}

proof fn bounds_rise<K: Key + Copy + Owned>(split: Split<K>, bounds: [Size]) {
  require split.is_plan(bounds)
  claim is_rising(bounds)
}

// A file would still stand alone without the once-only items of other stretches, so it has none.
proof fn once_only_stays_home<K: Key + Copy + Owned>(
  split: Split<K>,
  marks: [Size],
  items: List<Size>,
  stretch: Span,
  item: Size,
) {
  require split.places.size <= Size.max_items()
  require are_places(split.mentions, marks, split.places)
  require split.are_items_for(items, stretch.start, stretch.end)
  require every each in split.header { not is_once_only(split.mentions, marks, each) }
  require items.size <= Size.max_items(), items.has(item), is_once_only(split.mentions, marks, item)
  claim stretch.start <= split.places[item] < stretch.end

  mentions = split.mentions
  kept = items.filter(each => {
    stretch.start <= split.places[each] < stretch.end or not is_once_only(mentions, marks, each)
  })

  // Each group is kept whole or not at all.
  groups_are_together(mentions, marks, split.places)
  prove stands_alone(mentions, kept) and covers(split.places, kept, stretch.start, stretch.end)
  prove includes(kept, split.header)

  // The file has nothing needless, so nothing was taken out.
  prove includes(kept, items) and kept.has(item)
}

proof fn groups_are_together<K: Key + Copy + Owned>(
  mentions: [Mention<K>],
  marks: [Size],
  places: [Size],
) {
  require are_places(mentions, marks, places)
  claim every at in 0..mentions.size {
    every needed in 0..mentions.size {
      if needs(mentions, at, needed)
          and is_once_only(mentions, marks, mentions[needed].item)
          and mentions[at].item < places.size
          and mentions[needed].item < places.size {
        is_once_only(mentions, marks, mentions[at].item)
          and places[mentions[at].item] == places[mentions[needed].item]
      }
    }
  } by {
    // Each one's place is in a group with the other, so neither place is the later.
    prove are_grouped(mentions, marks, places[mentions[at].item], mentions[needed].item)
      and are_grouped(mentions, marks, places[mentions[needed].item], mentions[at].item)
  }
}
