// What it means for items to be related. The package's claims are written in these terms, which are
// never compiled. They share only the type Role with the code that they judge.

import ./positions { includes }
import ./roles { Role }

// A list is described by all its mentions of keys, in order.
pub data Mention<K: Key + Copy + Owned> { item: Size, key: K, role: Role }

// The mentions in one of an item's lists. A key that's named again there is still one mention.
pub spec fn mentions_by<K: Key + Copy + Owned>(item: Size, keys: [K], role: Role) -> [Mention<K>] {
  key = keys.last() else return []
  earlier = keys[..keys.size - 1]
  mentions = mentions_by(item, earlier, role)
  if earlier.has(key) { mentions } else { mentions + [Mention { item, key, role }] }
}

pub spec fn introductions<K: Key + Copy + Owned>(mentions: [Mention<K>], key: K) -> Int {
  mentions.count(mention => mention.key == key and mention.role is :introduce)
}

// Which introduction of its key a mention refers to, counting from 1: the latest, or else the
// first.
pub spec fn meaning<K: Key + Copy + Owned>(mentions: [Mention<K>], at: Int) -> Int {
  require 0 <= at < mentions.size

  max(introductions(mentions[..at + 1], mentions[at].key), 1)
}

// A mention needs each one that introduces or shares its key, in the same meaning.
pub spec fn needs<K: Key + Copy + Owned>(mentions: [Mention<K>], at: Int, needed: Int) -> Bool {
  0 <= at < mentions.size
    and 0 <= needed < mentions.size
    and mentions[needed].role is not :use
    and mentions[at].key == mentions[needed].key
    and meaning(mentions, at) == meaning(mentions, needed)
}

// Whether one mention needs the other, and a cut at this gap would put them in different parts.
pub spec fn is_broken<K: Key + Copy + Owned>(
  mentions: [Mention<K>],
  at: Int,
  needed: Int,
  gap: Int,
) -> Bool {
  needs(mentions, at, needed) and (mentions[at].item < gap) != (mentions[needed].item < gap)
}

pub spec fn breaks_nothing<K: Key + Copy + Owned>(mentions: [Mention<K>], gap: Int) -> Bool {
  every at in 0..mentions.size {
    every needed in 0..mentions.size { not is_broken(mentions, at, needed, gap) }
  }
}

pub spec fn key_crosses<K: Key + Copy + Owned>(mentions: [Mention<K>], key: K, gap: Int) -> Bool {
  any at in 0..mentions.size {
    any needed in 0..mentions.size {
      is_broken(mentions, at, needed, gap) and mentions[at].key == key
    }
  }
}

// Whether a mention is of a key that crosses this gap, in the meaning in which it crosses.
pub spec fn is_live<K: Key + Copy + Owned>(mentions: [Mention<K>], at: Int, gap: Int) -> Bool {
  any other in 0..mentions.size {
    any needed in 0..mentions.size {
      is_broken(mentions, other, needed, gap) and needs(mentions, at, needed)
    }
  }
}

// Whether a key is mentioned before another, counting only the meanings that cross this gap.
pub spec fn is_live_first<K: Key + Copy + Owned>(
  mentions: [Mention<K>],
  key: K,
  other: K,
  gap: Int,
) -> Bool {
  any at in 0..mentions.size {
    mentions[at].key == key and is_live(mentions, at, gap) and every earlier in 0..at + 1 {
      mentions[earlier].key != other or not is_live(mentions, earlier, gap)
    }
  }
}

// Whether a key is used, but never introduced or shared.
pub spec fn is_missing<K: Key + Copy + Owned>(mentions: [Mention<K>], key: K) -> Bool {
  (any mention in mentions { mention.key == key })
    and every mention in mentions { mention.key != key or mention.role is :use }
}

// Whether a key is mentioned before another one ever is.
pub spec fn is_mentioned_first<K: Key + Copy + Owned>(
  mentions: [Mention<K>],
  key: K,
  other: K,
) -> Bool {
  any at in 0..mentions.size {
    mentions[at].key == key and every earlier in 0..at + 1 { mentions[earlier].key != other }
  }
}

// Whether these items include all that they need.
pub spec fn stands_alone<K: Key + Copy + Owned>(mentions: [Mention<K>], items: [Size]) -> Bool {
  every at in 0..mentions.size {
    every needed in 0..mentions.size {
      if needs(mentions, at, needed) and items.has(mentions[at].item) {
        items.has(mentions[needed].item)
      }
    }
  }
}

// Whether no selection that includes `selected` can stand alone without this item.
pub spec fn is_forced<K: Key + Copy + Owned>(
  mentions: [Mention<K>],
  selected: [Size],
  item: Size,
) -> Bool {
  every other: List<Size> {
    if includes(other, selected) and stands_alone(mentions, other) { other.has(item) }
  }
}
