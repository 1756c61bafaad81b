// The rules that aren't claims of any one call. The package's users can't import this file.

// An importer's `must not panic` asks for a proof of each guard in the package, so ask for it here.
// In cleancuts.stet, this line would break the build of every importer that has no `must` line.
must not panic

part proofs/afresh

import ./cleancuts { Cut, Keys, Span, Ties, mentions_in, mentions_of }
import ./positions { is_rising, items_in }
import ./relations {
  Mention, breaks_nothing, introductions, is_broken, meaning, mentions_by, needs, stands_alone,
}
import ./roles { Role }

// A generic function is only proved for the types that it's called with. These two keep every call
// proved for Text and Int keys, whatever the demo and the scripts happen to use.
pub fn text_calls_answer(
  items: [Keys<Text>],
  selection: Span,
  picks: [Size],
  header: [Size],
  sizes: [Size],
  wanted: Size,
  reach: Size,
) {
  calls_answer(items, selection, picks, header, sizes, wanted, reach)
}

pub fn int_calls_answer(
  items: [Keys<Int>],
  selection: Span,
  picks: [Size],
  header: [Size],
  sizes: [Size],
  wanted: Size,
  reach: Size,
) {
  calls_answer(items, selection, picks, header, sizes, wanted, reach)
}

// It's enough for a position to be in the caller's own list, so no call asks more than README.md
// says, and each position in an answer is in that list too. `Ties.of` can't make these claims
// itself, since a `keys_of` may panic or never return.
fn calls_answer<K: Key + Copy + Owned>(
  items: [Keys<K>],
  selection: Span,
  picks: [Size],
  header: [Size],
  sizes: [Size],
  wanted: Size,
  reach: Size,
) {
  claim never panics
  claim terminates

  ties = Ties.of(items, keys => keys)
  for piece in ties.pieces() { _ = items[piece.start..piece.end] }

  if ties.best_gap(wanted, reach) is some(gap) { _ = items[gap] }
  if ties.best_cut(wanted, reach) is some(cut) { look_up_cut(items, cut) }
  _ = ties.missing_keys()
  if selection.end <= items.size {
    wider = ties.widen(selection)
    _ = items[wider.start..wider.end]
  }

  if picks.all(item => item < items.size) { look_up(items, ties.with_needs(picks)) }
  if wanted <= items.size {
    _ = ties.is_clean(wanted)
    _ = ties.live_count(wanted)
    _ = ties.carried(wanted)
    look_up_cut(items, ties.cut_at(wanted))
  }

  if picks.all(item => item < items.size)
      and header.all(item => item < items.size)
      and sizes.size == items.size {
    files = ties.plan_split(limit: wanted, sizes, once_only: picks, header) catch refusal {
      _ = items[refusal.place]
      look_up(items, refusal.items)
      return
    }

    for file in files {
      _ = items[file.stretch.start..file.stretch.end]
      look_up(items, file.items)
      look_up(items, file.repeats)
    }
  }
}

inline fn look_up_cut<K: Key + Copy + Owned>(items: [Keys<K>], cut: Cut<K>) {
  _ = items[..cut.gap]
  look_up(items, cut.prepend_to_second)
  look_up(items, cut.append_to_first)
}

inline fn look_up<K: Key + Copy + Owned>(items: [Keys<K>], positions: [Size]) {
  for at in positions { _ = items[at] }
}

// Makes a file as README.md says to, and reads it alone. Its items need each other, by each key,
// exactly as they did in the whole list.
pub fn file_means_the_same(items: [Keys<Text>], selection: [Size]) -> ProofOnly<Bool> {
  require every item in selection { item < items.size }
  claim result

  whole = Ties.of(items, keys => keys)
  file = whole.with_needs(selection)
  lines = file.map(item => items[item])
  alone = Ties.of(lines, keys => keys)
  proof file_keeps_needs(items, file)
  proof_only(has_same_needs(alone.mentions(), whole.mentions(), file))
}

// The same is true of the items between two cuts, with those that the Cuts say to repeat. With an
// end of the list as one of the cuts, that's either part of the other.
pub fn cut_file_means_the_same(items: [Keys<Text>], span: Span) -> ProofOnly<Bool> {
  require span.end <= items.size
  claim result

  whole = Ties.of(items, keys => keys)
  before = whole.cut_at(span.start).prepend_to_second
  after = whole.cut_at(span.end).append_to_first
  between: List<Size> = List.filled_by(span.end - span.start, n => span.start + n)
  prove every item in span.start..span.end { between[item - span.start] == item }
  prove every item: Size { between.has(item) == (span.start <= item < span.end) }

  // The file is the overlap of the first cut's second part and the second cut's first part.
  spec second = before + items_in(span.start, items.size)
  spec first = items_in(0, span.end) + after

  file = before + between + after
  lines = file.map(item => items[item])
  alone = Ties.of(lines, keys => keys)
  proof overlap_stands_alone(whole.mentions(), second, first, file)
  proof file_keeps_needs(items, file)
  proof_only(has_same_needs(alone.mentions(), whole.mentions(), file))
}

// And it's true of each file of a plan.
pub fn planned_file_means_the_same(
  items: [Keys<Text>],
  limit: Size,
  sizes: [Size],
  marks: [Size],
  header: [Size],
  at: Size,
) -> ProofOnly<Bool> {
  require sizes.size == items.size, every mark in marks { mark < items.size }
  require every item in header { item < items.size }
  claim result

  whole = Ties.of(items, keys => keys)
  files = whole.plan_split(limit, sizes, marks, header) catch _ { return proof_only(true) }
  if at >= files.size { return proof_only(true) }
  file = files[at].items
  lines = file.map(item => items[item])
  alone = Ties.of(lines, keys => keys)
  proof file_keeps_needs(items, file)
  proof_only(has_same_needs(alone.mentions(), whole.mentions(), file))
}

// Whether the items of `alone` need each other as the items at `file` do in `whole`.
spec fn has_same_needs(alone: [Mention<Text>], whole: [Mention<Text>], file: [Size]) -> Bool {
  every item in 0..file.size {
    every other in 0..file.size {
      every key: Text {
        item_needs(alone, item, other, key) == item_needs(whole, file[item], file[other], key)
      }
    }
  }
}

spec fn item_needs(mentions: [Mention<Text>], item: Int, other: Int, key: Text) -> Bool {
  any at in 0..mentions.size {
    any needed in 0..mentions.size { is_need(mentions, at, needed, item, other, key) }
  }
}

spec fn is_need(
  mentions: [Mention<Text>],
  at: Int,
  needed: Int,
  item: Int,
  other: Int,
  key: Text,
) -> Bool {
  needs(mentions, at, needed)
    and mentions[at].item == item
    and mentions[needed].item == other
    and mentions[at].key == key
}

// Naming a key again, anywhere later in the same list, leaves an item's mentions as they were.
pub proof fn repeat_is_ignored(item: Size, role: Role, before: [Text], key: Text, after: [Text]) {
  require before.has(key)
  claim mentions_by(item, before + [key] + after, role) == mentions_by(item, before + after, role)

  if after.size > 0 {
    repeat_is_ignored(item, role, before, key, after[..after.size - 1])
  }
}

// No item is cut off from the latest introduction of a key that it mentions, or from an item that
// has shared the key since. That's stated without `needs` or `meaning`, so that a mistake in those
// definitions would show here.
pub proof fn keeps_what_came_before(
  mentions: [Mention<Text>],
  first: Size,
  later: Size,
  gap: Size,
) {
  require first < later < mentions.size, mentions[first].key == mentions[later].key
  require mentions[first].role is :introduce | :share
  require not is_introduced_between(mentions, first, later)
  claim not breaks_nothing(mentions, gap) or not separates(mentions, first, later, gap)
}

spec fn separates(mentions: [Mention<Text>], first: Size, later: Size, gap: Size) -> Bool {
  first < later < mentions.size and (mentions[first].item < gap) != (mentions[later].item < gap)
}

spec fn is_introduced_between(mentions: [Mention<Text>], first: Size, later: Size) -> Bool {
  first < later < mentions.size and any mention in mentions[first + 1..later + 1] {
    mention.key == mentions[first].key and mention.role is :introduce
  }
}
