// The lemmas behind the claims in cleancuts.stet.

part of cleancuts

proof fn uncrossed_is_clean<K: Key + Copy + Owned>(ties: Ties<K>, gap: Int) {
  require 0 <= gap <= ties.size
  claim (ties.gaps.counts[gap] == 0) == breaks_nothing(ties.mentions(), gap)

  mentions = ties.mentions()
  extents = ties.gaps.extents
  if extents.find_where(extent => extent.crosses(gap)) is some(life) {
    crossed_is_broken(ties.lives, extents, life, gap)
  } else {
    prove every at in 0..mentions.size {
      every needed in 0..mentions.size { not is_broken(mentions, at, needed, gap) }
    }
  }
}

proof fn counts_say_what_is_clean<K: Key + Copy + Owned>(ties: Ties<K>) {
  claim every gap, count in ties.gaps.counts {
    (count == 0) == breaks_nothing(ties.mentions(), gap)
  } by {
    uncrossed_is_clean(ties, gap)
  }
}

// The keys of the lives that cross a gap are those whose relations a cut there would break.
proof fn crossing_keys_are_carried<K: Key + Copy + Owned>(
  ties: Ties<K>,
  gap: Size,
  crossing: [Size],
  keys: [K],
) {
  require is_rising(crossing), keys.size == crossing.size
  require every i, life in crossing {
    life < ties.lives.all.size
      and ties.gaps.extents[life].crosses(gap)
      and keys[i] == ties.lives.all[life].key
  }

  require every life, extent in ties.gaps.extents { not extent.crosses(gap) or crossing.has(life) }

  spec mentions = ties.mentions()

  claim every i, key in keys { key_crosses(mentions, key, gap) } by {
    crossed_is_broken(ties.lives, ties.gaps.extents, crossing[i], gap)
  }

  claim every at in 0..mentions.size {
    every needed in 0..mentions.size {
      if is_broken(mentions, at, needed, gap) { keys.has(mentions[at].key) }
    }
  } by {
    broken_is_crossed(ties.lives, ties.gaps.extents, at, needed, gap)
  }

  claim every j in 0..keys.size {
    every i in 0..j { is_live_first(mentions, keys[i], keys[j], gap) }
  } by {
    lives_are_in_order(ties.lives, ties.gaps.extents, crossing[i], crossing[j], gap)
  }
}

spec fn Ties.both_parts_need(self, gap: Size, item: Size) -> Bool {
  is_forced(@mentions(), items_in(0, gap), item)
    and is_forced(@mentions(), items_in(gap, @size), item)
}

// Whether these items include the needed end of each relation that a cut breaks.
spec fn mends<K: Key + Copy + Owned>(mentions: [Mention<K>], gap: Int, items: [Size]) -> Bool {
  every at in 0..mentions.size {
    every needed in 0..mentions.size {
      if is_broken(mentions, at, needed, gap) { items.has(mentions[needed].item) }
    }
  }
}

// A life that crosses has its first mention in the first part, and its last in the second.
proof fn both_parts_need_provider<K: Key + Copy + Owned>(ties: Ties<K>, gap: Size, n: Size) {
  require n < ties.lives.all.size, ties.gaps.extents[n].crosses(gap)
  claim ties.lives.all[n].last_provider is some(provider)
    and ties.both_parts_need(gap, ties.lives.links[provider].item)

  life = ties.lives.all[n]
  if life.last_provider is some(provider) {
    prove items_in(0, gap).has(ties.mentions()[life.first].item)
    prove items_in(gap, ties.size).has(ties.mentions()[life.last].item)
  }
}

// A broken relation is in a life that crosses, and that life's last provider needs all the others.
proof fn providers_mend<K: Key + Copy + Owned>(ties: Ties<K>, gap: Size, items: [Size]) {
  require stands_alone(ties.mentions(), items)
  require every n, life in ties.lives.all {
    if ties.gaps.extents[n].crosses(gap) and life.last_provider is some(provider) {
      items.has(ties.lives.links[provider].item)
    }
  }

  claim mends(ties.mentions(), gap, items)

  mentions = ties.mentions()
  prove every at in 0..mentions.size {
    every needed in 0..mentions.size {
      if is_broken(mentions, at, needed, gap) { items.has(mentions[needed].item) }
    }
  }
}

proof fn part_stands_alone<K: Key + Copy + Owned>(
  ties: Ties<K>,
  gap: Size,
  needed: [Size],
  part: [Size],
  is_first: Bool,
) {
  require stands_alone(ties.mentions(), needed), mends(ties.mentions(), gap, needed)
  require every item: Size {
    if item < ties.size {
      part.has(item) == ((item < gap) == is_first or needed.has(item))
    }
  }

  claim stands_alone(ties.mentions(), part)
}
