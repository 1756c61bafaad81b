// The lemmas behind `file_means_the_same` and `cut_file_means_the_same`. A file's mentions are
// those of the whole list that it kept, with their items renumbered. Dropping the others changes no
// meaning, because the file has the introduction that each of its mentions refers to.

part of proved

spec fn items_at(items: [Keys<Text>], file: [Size]) -> [Keys<Text>] {
  file.map(item => items.get(item) else Keys {})
}

spec fn kept(mentions: [Mention<Text>], file: [Size]) -> [Mention<Text>] {
  mentions.filter(mention => file.has(mention.item))
}

// Gives a file's mentions the numbers that their items have in the whole list.
spec fn renumbered(mentions: [Mention<Text>], file: [Size]) -> [Mention<Text>] {
  mentions.map(mention => Mention { ..mention, item: file.get(mention.item) else 0 })
}

proof fn file_keeps_needs(items: [Keys<Text>], file: [Size]) {
  require is_rising(file), every item in file { item < items.size }
  require stands_alone(mentions_of(items), file)
  claim has_same_needs(mentions_of(items_at(items, file)), mentions_of(items), file)

  whole = mentions_of(items)
  alone = mentions_of(items_at(items, file))
  file_has_kept_mentions(items, file)
  items_are_in_list(items_at(items, file))
  prove every item in 0..file.size {
    every other in 0..file.size {
      every key: Text {
        item_needs(alone, item, other, key) == item_needs(whole, file[item], file[other], key)
      }
    }
  } by {
    renumbering_keeps_item_needs(alone, file, item, other, key)
    dropping_keeps_item_needs(whole, file, file[item], file[other], key)
  }
}

proof fn overlap_stands_alone(mentions: [Mention<Text>], a: [Size], b: [Size], overlap: [Size]) {
  require stands_alone(mentions, a), stands_alone(mentions, b)
  require every item: Size { overlap.has(item) == (a.has(item) and b.has(item)) }
  claim stands_alone(mentions, overlap)
}

proof fn items_are_in_list(items: [Keys<Text>]) {
  claim every mention in mentions_of(items) { mention.item < items.size }

  if items.last() is some(keys) {
    items_are_in_list(items[..items.size - 1])
    are_all_by_item(keys, items.size - 1)
  }
}

proof fn are_all_by_item(keys: Keys<Text>, item: Size) {
  claim every mention in mentions_in(keys, item) { mention.item == item }

  // It holds for each of the item's three lists.
  are_all_by(item, keys.uses, :use)
  are_all_by(item, keys.introduces, :introduce)
  are_all_by(item, keys.shares, :share)
}

proof fn are_all_by(item: Size, keys: [Text], role: Role) {
  claim every mention in mentions_by(item, keys, role) { mention.item == item }
}

proof fn renumber_list(item: Size, keys: [Text], role: Role, file: [Size]) {
  require item < file.size
  claim renumbered(mentions_by(item, keys, role), file) == mentions_by(file[item], keys, role)

  if keys.size > 0 { renumber_list(item, keys[..keys.size - 1], role, file) }
}

proof fn renumber_item(keys: Keys<Text>, item: Size, file: [Size]) {
  require item < file.size
  claim renumbered(mentions_in(keys, item), file) == mentions_in(keys, file[item])

  // It holds for each of the item's three lists.
  renumber_list(item, keys.uses, :use, file)
  renumber_list(item, keys.introduces, :introduce, file)
  renumber_list(item, keys.shares, :share, file)
}

proof fn item_is_kept_whole(keys: Keys<Text>, item: Size, file: [Size]) {
  claim if file.has(item) {
    kept(mentions_in(keys, item), file) == mentions_in(keys, item)
  } else {
    kept(mentions_in(keys, item), file).is_empty()
  }

  are_all_by_item(keys, item)
}

proof fn file_has_kept_mentions(items: [Keys<Text>], file: [Size]) {
  require is_rising(file), every item in file { item < items.size }
  claim renumbered(mentions_of(items_at(items, file)), file) == kept(mentions_of(items), file)

  prefix_has_kept_mentions(items, file, items.size, file.size)
}

// The file's first `count` items are those that it has of the list's first `end`.
proof fn prefix_has_kept_mentions(items: [Keys<Text>], file: [Size], end: Size, count: Size) {
  require is_rising(file), end <= items.size, count <= file.size
  require every at, item in file { (at < count) == (item < end) }
  decreases end
  claim renumbered(mentions_of(items_at(items, file)[..count]), file)
    == kept(mentions_of(items[..end]), file)

  if end > 0 {
    last = end - 1
    item_is_kept_whole(items[last], last, file)
    if count > 0 and file[count - 1] == last {
      prefix_has_kept_mentions(items, file, last, count - 1)
      renumber_item(items[last], count - 1, file)
    } else {
      prefix_has_kept_mentions(items, file, last, count)
    }
  }
}

proof fn renumbering_keeps_item_needs(
  mentions: [Mention<Text>],
  file: [Size],
  item: Int,
  other: Int,
  key: Text,
) {
  require is_rising(file), every mention in mentions { mention.item < file.size }
  require 0 <= item < file.size, 0 <= other < file.size
  claim item_needs(mentions, item, other, key)
    == item_needs(renumbered(mentions, file), file[item], file[other], key)

  prove every at in 0..mentions.size {
    every needed in 0..mentions.size {
      needs(renumbered(mentions, file), at, needed) == needs(mentions, at, needed)
    }
  }
}

// Where a mention goes in `kept(mentions, file)`.
spec fn kept_position(mentions: [Mention<Text>], file: [Size], at: Int) -> Int {
  require 0 <= at <= mentions.size

  kept(mentions[..at], file).size
}

proof fn is_at_kept_position(mentions: [Mention<Text>], file: [Size], at: Int) {
  require 0 <= at < mentions.size, file.has(mentions[at].item)

  spec there = kept_position(mentions, file, at)

  claim there < kept(mentions, file).size and kept(mentions, file)[there] == mentions[at]
  claim kept(mentions, file)[..there + 1] == kept(mentions[..at + 1], file)

  // The mentions that are kept later all go after it.
  prove mentions == mentions[..at + 1] + mentions[at + 1..]
}

// Where a kept mention came from.
spec fn source(mentions: [Mention<Text>], file: [Size], there: Int) -> Int {
  require 0 <= there < kept(mentions, file).size
  claim 0 <= result < mentions.size and file.has(mentions[result].item)
  claim kept_position(mentions, file, result) == there

  earlier = mentions[..mentions.size - 1]
  if there < kept(earlier, file).size { source(earlier, file, there) } else { earlier.size }
}

proof fn dropping_keeps_item_needs(
  mentions: [Mention<Text>],
  file: [Size],
  item: Size,
  other: Size,
  key: Text,
) {
  require stands_alone(mentions, file), file.has(item), file.has(other)
  claim item_needs(kept(mentions, file), item, other, key) == item_needs(mentions, item, other, key)

  part = kept(mentions, file)
  prove every at in 0..mentions.size {
    every needed in 0..mentions.size {
      if is_need(mentions, at, needed, item, other, key) { item_needs(part, item, other, key) }
    }
  } by {
    dropping_keeps_needs(mentions, file, at, needed)
  }

  prove every at in 0..part.size {
    every needed in 0..part.size {
      if is_need(part, at, needed, item, other, key) { item_needs(mentions, item, other, key) }
    }
  } by {
    from = source(mentions, file, at)
    to = source(mentions, file, needed)
    dropping_keeps_needs(mentions, file, from, to)
  }
}

proof fn dropping_keeps_needs(mentions: [Mention<Text>], file: [Size], at: Int, needed: Int) {
  require stands_alone(mentions, file), 0 <= at < mentions.size, 0 <= needed < mentions.size
  require file.has(mentions[at].item), file.has(mentions[needed].item)

  spec part = kept(mentions, file)
  spec from = kept_position(mentions, file, at)
  spec to = kept_position(mentions, file, needed)

  claim from < part.size and part[from] == mentions[at]
  claim to < part.size and part[to] == mentions[needed]
  claim needs(part, from, to) == needs(mentions, at, needed)

  is_at_kept_position(mentions, file, at)
  is_at_kept_position(mentions, file, needed)
  if mentions[at].key == mentions[needed].key {
    dropping_keeps_meanings(mentions, file, min(at, needed), max(at, needed), mentions[at].key)
  }
}

spec fn kept_introductions(mentions: [Mention<Text>], file: [Size], key: Text, end: Int) -> Int {
  require 0 <= end <= mentions.size

  introductions(kept(mentions[..end], file), key)
}

// Two mentions with different meanings each need their own introduction, so the file has both.
proof fn dropping_keeps_meanings(
  mentions: [Mention<Text>],
  file: [Size],
  at: Int,
  later: Int,
  key: Text,
) {
  require stands_alone(mentions, file), 0 <= at <= later < mentions.size
  require file.has(mentions[at].item), file.has(mentions[later].item)
  require mentions[at].key == key, mentions[later].key == key
  claim (meaning(mentions, at) == meaning(mentions, later))
    == (max(kept_introductions(mentions, file, key, at + 1), 1)
      == max(kept_introductions(mentions, file, key, later + 1), 1))

  keeps_some_introductions(mentions, file, key, at + 1, later + 1)
  if meaning(mentions, at) != meaning(mentions, later) {
    second = introduction(mentions[..later + 1], key, meaning(mentions, later))
    first = introduction(mentions[..second], key, meaning(mentions, at))
    prove needs(mentions, at, first) and needs(mentions, later, second)
    if second <= at {
      keeps_some_introductions(mentions, file, key, second + 1, at + 1)
    }

    // The file has both introductions, and the second comes between the two mentions.
    prove first < second and at < second <= later
    keeps_this_introduction(mentions, file, key, first)
    keeps_this_introduction(mentions, file, key, second)
    keeps_some_introductions(mentions, file, key, first + 1, second)
    keeps_some_introductions(mentions, file, key, at + 1, second)
    keeps_some_introductions(mentions, file, key, second + 1, later + 1)
  }
}

// The position of a key's nth introduction, counting from 1.
spec fn introduction(mentions: [Mention<Text>], key: Text, n: Int) -> Int {
  require 1 <= n <= introductions(mentions, key)
  claim 0 <= result < mentions.size
  claim mentions[result].key == key and mentions[result].role is :introduce
  claim introductions(mentions[..result], key) == n - 1
  claim introductions(mentions[..result + 1], key) == n

  earlier = mentions[..mentions.size - 1]
  if n <= introductions(earlier, key) { introduction(earlier, key, n) } else { earlier.size }
}

proof fn keeps_this_introduction(mentions: [Mention<Text>], file: [Size], key: Text, at: Int) {
  require 0 <= at < mentions.size, file.has(mentions[at].item)
  require mentions[at].key == key, mentions[at].role is :introduce
  claim kept_introductions(mentions, file, key, at + 1)
    == kept_introductions(mentions, file, key, at) + 1
}

proof fn keeps_some_introductions(
  mentions: [Mention<Text>],
  file: [Size],
  key: Text,
  start: Int,
  end: Int,
) {
  require 0 <= start <= end <= mentions.size
  decreases end
  claim 0
    <= kept_introductions(mentions, file, key, end) - kept_introductions(mentions, file, key, start)
    <= introductions(mentions[..end], key) - introductions(mentions[..start], key)

  if start < end {
    keeps_some_introductions(mentions, file, key, start, end - 1)
  }
}
