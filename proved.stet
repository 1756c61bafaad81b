// The rules that aren't claims of any one call. The package's users can't import this file.
import ./cleancuts { Keys, Ties }
import ./relations { Mention, breaks_nothing, introductions, is_broken }

// `Ties.of` can't claim this itself, since a caller's `keys_of` may panic or never return.
pub fn building_answers(items: [Keys<Text>]) -> Ties<Text> {
  claim never panics
  claim terminates

  Ties.of(items, keys => keys)
}

// No item is cut off from the latest introduction of a key that it mentions, or from an item that
// has shared the key since. That's stated without `needs` or `meaning`, so that a mistake in those
// definitions would show here.
pub proof fn keeps_what_came_before(
  mentions: [Mention<Text>],
  first: Size,
  later: Size,
  gap: Size,
) {
  require first < later < mentions.size, mentions[first].key == mentions[later].key
  require mentions[first].role is :introduce | :share
  require not is_introduced_between(mentions, first, later)
  claim not breaks_nothing(mentions, gap) or not separates(mentions, first, later, gap)

  no_introductions_between(mentions, first, later)
  prove is_broken(mentions, later, first, gap) == separates(mentions, first, later, gap)
}

spec fn separates(mentions: [Mention<Text>], first: Size, later: Size, gap: Size) -> Bool {
  first < later < mentions.size and (mentions[first].item < gap) != (mentions[later].item < gap)
}

spec fn is_introduced_between(mentions: [Mention<Text>], first: Size, later: Size) -> Bool {
  first < later < mentions.size and any mention in mentions[first + 1..later + 1] {
    mention.key == mentions[first].key and mention.role is :introduce
  }
}

proof fn no_introductions_between(mentions: [Mention<Text>], first: Size, later: Size) {
  require first < later < mentions.size, not is_introduced_between(mentions, first, later)
  claim introductions(mentions[..later + 1], mentions[first].key)
    == introductions(mentions[..first + 1], mentions[first].key)
}
