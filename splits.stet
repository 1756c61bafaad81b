// What a plan has to be. These terms are never compiled, and share nothing with the code that they
// judge.

import ./positions { includes, is_rising, size_of }
import ./relations { Mention, needs, stands_alone }

// Whether an item is marked or needs one that is, so that nothing stands alone with it but no mark.
pub spec fn is_once_only<K: Key + Copy + Owned>(
  mentions: [Mention<K>],
  marks: [Size],
  item: Size,
) -> Bool {
  every other: List<Size> {
    if other.has(item) and stands_alone(mentions, other) {
      any mark in marks { other.has(mark) }
    }
  }
}

// Whether these items include both or neither of any two once-only items that are related.
pub spec fn splits_no_group<K: Key + Copy + Owned>(
  mentions: [Mention<K>],
  marks: [Size],
  items: [Size],
) -> Bool {
  every at in 0..mentions.size {
    every needed in 0..mentions.size {
      if needs(mentions, at, needed) and is_once_only(mentions, marks, mentions[needed].item) {
        items.has(mentions[at].item) == items.has(mentions[needed].item)
      }
    }
  }
}

// Whether two items are in one group. An item that isn't once-only is in one by itself.
pub spec fn are_grouped<K: Key + Copy + Owned>(
  mentions: [Mention<K>],
  marks: [Size],
  item: Size,
  other: Size,
) -> Bool {
  every items: List<Size> {
    if items.has(item) and splits_no_group(mentions, marks, items) { items.has(other) }
  }
}

// Whether each item's place is the last of its group.
pub spec fn are_places<K: Key + Copy + Owned>(
  mentions: [Mention<K>],
  marks: [Size],
  places: [Size],
) -> Bool {
  every item, place in places {
    place < places.size
      and are_grouped(mentions, marks, place, item)
      and every later in place + 1..places.size { not are_grouped(mentions, marks, later, item) }
  }
}

// Whether a file has every item whose place is in `start..end`.
pub spec fn covers(places: [Size], file: [Size], start: Int, end: Int) -> Bool {
  every item, place in places { not (start <= place < end) or file.has(item) }
}

// Whether one cut carries fewer keys than another, or as many and isn't earlier.
pub spec fn is_as_good(counts: [Int], gap: Int, other: Int) -> Bool {
  0 <= gap < counts.size
    and 0 <= other < counts.size
    and (counts[gap] < counts[other] or (counts[gap] == counts[other] and gap >= other))
}

// Whether one plan has fewer files than another. If they have as many, then wherever their nth
// files start together, its own has to end at least as well. That includes where they first differ.
pub spec fn is_no_worse_plan(counts: [Int], bounds: [Size], other: [Size]) -> Bool {
  bounds.size < other.size
    or (bounds.size == other.size and every at in 1..bounds.size {
      if bounds[at - 1] == other[at - 1] { is_as_good(counts, bounds[at], other[at]) }
    })
}

// A list to be split, with each item's place and size, and the items that every file has to hold.
pub spec data Split<K: Key + Copy + Owned> {
  mentions: List<Mention<K>>,
  places: List<Size>,
  sizes: List<Size>,
  limit: Int,
  header: List<Size>,
}

// Whether any file at all could have this stretch's items and the header, stand alone and be within
// the limit.
pub spec fn Split.fits(self, start: Int, end: Int) -> Bool {
  any file: List<Size> {
    covers(@places, file, start, end)
      and includes(file, @header)
      and stands_alone(@mentions, file)
      and size_of(@sizes, file) <= @limit
  }
}

// Whether these gaps divide the whole list into stretches that fit, none of them empty.
pub spec fn Split.is_plan(self, bounds: [Size]) -> Bool {
  bounds.size > 0
    and bounds[0] == 0
    and bounds[bounds.size - 1] == @places.size
    and every at in 1..bounds.size {
      bounds[at - 1] < bounds[at] <= @places.size and @fits(bounds[at - 1], bounds[at])
    }
}

// Whether these are a stretch's own items, the header and all that they need, in order, and nothing
// else.
pub spec fn Split.are_items_for(self, items: [Size], start: Int, end: Int) -> Bool {
  is_rising(items)
    and (every item in items { item < @places.size })
    and covers(@places, items, start, end)
    and includes(items, @header)
    and stands_alone(@mentions, items)
    and every other: List<Size> {
      if covers(@places, other, start, end)
          and includes(other, @header)
          and stands_alone(@mentions, other) {
        includes(other, items)
      }
    }
}
