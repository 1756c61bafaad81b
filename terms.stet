// The claims in cleancuts.stet are written in terms of these definitions, and those in
// relations.stet and splits.stet. These are the ones that name the package's public types.

part of cleancuts

// The mentions that the ties were worked out from.
internal spec fn Ties.mentions(self) -> [Mention<K>] { @lives.mentions }

// Whether a gap has fewer live keys than another, or as many and is nearer, or else isn't later.
spec fn Ties.is_no_more_damaging(self, gap: Int, other: Int, wanted: Int) -> Bool {
  0 <= gap <= @size
    and 0 <= other <= @size
    and (@live_count(gap), (gap - wanted).abs(), gap)
      <= (@live_count(other), (other - wanted).abs(), other)
}

// The gaps at which these files start and end.
spec fn bounds_of(files: [File]) -> [Size] { [0] + files.map(file => file.stretch.end) }

// Whether a file's items, repeats and size are those of its stretch, and it's within the limit.
spec fn is_right<K: Key + Copy + Owned>(split: Split<K>, file: File) -> Bool {
  Span { start, end } = file.stretch
  split.are_items_for(file.items, start, end)
    and is_rising(file.repeats)
    and (every item: Size {
      file.repeats.has(item) == (file.items.has(item) and not (start <= split.places[item] < end))
    })
    and file.size == size_of(split.sizes, file.items)
    and file.size <= split.limit
}

spec fn is_first_misfit<K: Key + Copy + Owned>(split: Split<K>, refusal: TooLarge) -> Bool {
  refusal.place < split.places.size
    and not split.fits(refusal.place, refusal.place + 1)
    and (every place in 0..refusal.place { split.fits(place, place + 1) })
}

// Whether this is the first place that doesn't fit with all those before it.
spec fn is_first_overflow<K: Key + Copy + Owned>(split: Split<K>, refusal: TooLarge) -> Bool {
  refusal.place < split.places.size
    and (refusal.place == 0 or split.fits(0, refusal.place))
    and not split.fits(0, refusal.place + 1)
}

// Whether a refusal has the first reason that's true at its place, and the items that go with it.
spec fn is_right_refusal<K: Key + Copy + Owned>(split: Split<K>, refusal: TooLarge) -> Bool {
  place = refusal.place
  refusal.has_header == (split.header.size > 0) and match refusal.reason {
    :header_too_large =>
      not split.fits(0, 0) and split.are_items_for(refusal.items, place, place + 1)
    :place_too_large => {
      split.fits(0, 0)
        and not split.fits(place, place + 1)
        and split.are_items_for(refusal.items, place, place + 1)
    }
    :once_only_header => {
      split.fits(place, place + 1)
        and not split.fits(0, split.places.size)
        and split.are_items_for(refusal.items, 0, place + 1)
    }
  }
}

spec fn File.is_inside(self, size: Size) -> Bool {
  (every item in @items { item < size }) and every item in @repeats { item < size }
}

spec fn File.owns(self, item: Size) -> Bool { @items.has(item) and not @repeats.has(item) }

// Whether no two files own an item, or if it's once-only, even hold it.
spec fn has_no_second_home(files: [File], item: Size, is_moved: Bool) -> Bool {
  every j in 0..files.size {
    every i in 0..j {
      not (files[i].owns(item) and files[j].owns(item))
        and not (is_moved and files[i].items.has(item) and files[j].items.has(item))
    }
  }
}

internal spec fn mentions_in<K: Key + Copy + Owned>(keys: Keys<K>, item: Size) -> [Mention<K>] {
  mentions_by(item, keys.uses, :use)
    + mentions_by(item, keys.introduces, :introduce)
    + mentions_by(item, keys.shares, :share)
}

internal spec fn mentions_of<K: Key + Copy + Owned>(items: [Keys<K>]) -> [Mention<K>] {
  last = items.last() else return []
  mentions_of(items[..items.size - 1]) + mentions_in(last, items.size - 1)
}
