// The definitions and lemmas behind the claims in lives.stet.

part of lives

spec fn Lives.provides(self, at: Int, life: Int) -> Bool {
  0 <= at < @links.size and @links[at].life == life and @mentions[at].role is not :use
}

spec fn Lives.is_mentioned_since(self, start: Int, key: K) -> Bool {
  any at, mention in @mentions { at >= start and mention.key == key }
}

// Whether a link refers to a provider in this item: its life's last, or the last before it.
spec fn Lives.links_to(self, at: Int, item: Int) -> Bool {
  0 <= at < @links.size
    and ((@links[at].earlier_provider is some(earlier) and @links[earlier].item == item)
      or (@all[@links[at].life].last_provider is some(last) and @links[last].item == item))
}

spec fn Lives.are_leads(self, item: Int, targets: [Size]) -> Bool {
  every target: Size {
    targets.has(target)
      == (target != item and any at, link in @links { link.item == item and @links_to(at, target) })
  }
}

proof fn closed_is_standing_alone<K: Key + Copy + Owned>(
  lives: Lives<K>,
  leads: [List<Size>],
  items: [Size],
) {
  require lives.is_between_items(), leads.size == lives.item_count()
  require every item, targets in leads { lives.are_leads(item, targets) }
  claim is_closed(leads, items) == stands_alone(lives.mentions, items)

  if is_closed(leads, items) {
    prove every at, link in lives.links {
      every target: Size {
        if items.has(link.item) and lives.links_to(at, target) { items.has(target) }
      }
    }

    prove every at in 0..lives.links.size {
      every needed in 0..lives.links.size {
        if needs(lives.mentions, at, needed) and items.has(lives.mentions[at].item) {
          items.has(lives.mentions[needed].item)
        }
      }
    } by {
      // The needed mention is in the same life, so it's on the chain from that life's last
      // provider.
      needs_are_within_lives(lives, at, needed)
      if lives.all[lives.links[at].life].last_provider is some(last) {
        chain_is_followed(lives, items, last, needed)
      }
    }
  }
}

// Going back from one of a life's providers passes every earlier one.
proof fn chain_is_followed<K: Key + Copy + Owned>(
  lives: Lives<K>,
  items: [Size],
  from: Int,
  to: Int,
) {
  require 0 <= to <= from < lives.links.size, lives.provides(to, lives.links[from].life)
  require items.has(lives.links[from].item)
  require every at, link in lives.links {
    every target: Size {
      if items.has(link.item) and lives.links_to(at, target) { items.has(target) }
    }
  }

  decreases from
  claim items.has(lives.links[to].item)

  if to < from and lives.links[from].earlier_provider is some(earlier) {
    chain_is_followed(lives, items, earlier, to)
  }
}

pub spec fn Lives.is_between_items(self) -> Bool {
  every link in @links { link.item < @starts.size - 1 }
}

pub spec fn Lives.are_extents(self, extents: [Extent]) -> Bool {
  extents.size == @all.size and every n, life in @all {
    extents[n].first == @links[life.first].item
      and extents[n].last
        == @links[if life.last_provider is none { life.first } else { life.last }].item
  }
}

proof fn needs_are_within_lives<K: Key + Copy + Owned>(lives: Lives<K>, at: Int, needed: Int) {
  require 0 <= at < lives.links.size, 0 <= needed < lives.links.size
  claim needs(lives.mentions, at, needed)
    == (lives.links[at].life == lives.links[needed].life
      and lives.mentions[needed].role is not :use)
}

// A relation that a cut breaks is in a life whose extent crosses the cut.
pub proof fn broken_is_crossed<K: Key + Copy + Owned>(
  lives: Lives<K>,
  extents: [Extent],
  at: Int,
  needed: Int,
  gap: Int,
) {
  require lives.are_extents(extents), is_broken(lives.mentions, at, needed, gap)
  claim extents[lives.links[at].life].crosses(gap)
}

// If a life's extent crosses a cut, one of its ends is cut off from its last provider.
pub proof fn crossed_is_broken<K: Key + Copy + Owned>(
  lives: Lives<K>,
  extents: [Extent],
  n: Int,
  gap: Int,
) {
  require lives.are_extents(extents), 0 <= n < extents.size, extents[n].crosses(gap)
  claim key_crosses(lives.mentions, lives.all[n].key, gap)

  life = lives.all[n]
  if life.last_provider is some(provider) {
    // The two ends are on different sides, so the provider can't be on the same side as both.
    prove is_broken(lives.mentions, life.first, provider, gap)
      or is_broken(lives.mentions, life.last, provider, gap)
  }
}

// Of two lives that cross a cut, the earlier in `all` has the earlier first mention.
pub proof fn lives_are_in_order<K: Key + Copy + Owned>(
  lives: Lives<K>,
  extents: [Extent],
  n: Int,
  later: Int,
  gap: Int,
) {
  require lives.are_extents(extents), 0 <= n < later < extents.size
  require extents[n].crosses(gap), extents[later].crosses(gap)
  claim is_live_first(lives.mentions, lives.all[n].key, lives.all[later].key, gap)

  first = lives.all[n].first
  live_is_crossing(lives, extents, first, gap)
}

proof fn live_is_crossing<K: Key + Copy + Owned>(
  lives: Lives<K>,
  extents: [Extent],
  at: Int,
  gap: Int,
) {
  require lives.are_extents(extents), 0 <= at < lives.links.size
  claim is_live(lives.mentions, at, gap) == extents[lives.links[at].life].crosses(gap)
}

// Only an introduction ends a life, so a life with no provider has all of its key's mentions.
pub proof fn unprovided_are_missing<K: Key + Copy + Owned>(lives: Lives<K>) {
  claim every at, link in lives.links {
    every n, life in lives.all {
      if life.last_provider is none and lives.mentions[at].key == life.key { link.life == n }
    }
  }

  claim every life in lives.all {
    (life.last_provider is none) == is_missing(lives.mentions, life.key)
  }

  claim every j in 0..lives.all.size {
    every i in 0..j {
      if lives.all[j].last_provider is none {
        is_mentioned_first(lives.mentions, lives.all[i].key, lives.all[j].key)
      }
    }
  }
}

// The rest of this file says how the fields of Lives fit together.

spec fn are_grouped_by_item(links: [Link], starts: [Size]) -> Bool {
  starts.size > 0
    and starts[0] == 0
    and (every start in starts { start <= links.size })
    and (every link in links { link.item < starts.size })
    and (every at, link in links {
      every item, start in starts { (start <= at) == (item <= link.item) }
    })
    and every j in 0..links.size {
      every i in 0..j { links[i].item <= links[j].item }
    }
}

spec fn have_ends<K: Key + Copy + Owned>(all: [Life<K>], links: [Link]) -> Bool {
  (every at, link in links {
    link.life < all.size and all[link.life].first <= at <= all[link.life].last
  })
    and (every n, life in all {
      life.first <= life.last < links.size
        and links[life.first].life == n
        and links[life.last].life == n
    })
}

// Lives are in order, and each of a key's lives ends before its next one begins.
spec fn are_successive<K: Key + Copy + Owned>(all: [Life<K>]) -> Bool {
  every j in 0..all.size {
    every i in 0..j {
      all[i].first < all[j].first
        and if all[i].key == all[j].key {
          all[i].last < all[j].first and 1 <= all[i].introductions < all[j].introductions
        }
    }
  }
}

spec fn are_current<K: Key + Copy + Owned>(
  current: Map<K, Size>,
  all: [Life<K>],
  mentions: [Mention<K>],
) -> Bool {
  (every n, life in all { current.get(life.key) is some(latest) and n <= latest })
    and every key, n in current {
      n < all.size and all[n].key == key and all[n].introductions == introductions(mentions, key)
    }
}

spec fn follow_mentions<K: Key + Copy + Owned>(
  links: [Link],
  all: [Life<K>],
  mentions: [Mention<K>],
) -> Bool {
  links.size == mentions.size and every at, link in links {
    link.item == mentions[at].item
      and link.life < all.size
      and all[link.life].key == mentions[at].key
      and max(all[link.life].introductions, 1) == meaning(mentions, at)
  }
}

spec fn are_chained<K: Key + Copy + Owned>(
  links: [Link],
  all: [Life<K>],
  mentions: [Mention<K>],
) -> Bool {
  links.size == mentions.size
    and (every at, link in links {
      is_last_provider(links, mentions, link.life, at, link.earlier_provider)
    })
    and every n, life in all {
      is_last_provider(links, mentions, n, links.size, life.last_provider)
    }
}

// Whether `found` is the last link before `end` that introduces or shares this life, or none if
// there's no such link.
spec fn is_last_provider<K: Key + Copy + Owned>(
  links: [Link],
  mentions: [Mention<K>],
  life: Int,
  end: Int,
  found: Size?,
) -> Bool {
  0 <= end <= links.size == mentions.size
    and (if found is some(at) {
      at < end and links[at].life == life and mentions[at].role is not :use
    })
    and every at in 0..end {
      if links[at].life == life and mentions[at].role is not :use {
        found is some(last) and at <= last
      }
    }
}
