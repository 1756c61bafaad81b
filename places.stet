// Works out which items are once-only, and where they're moved to. It knows nothing about keys.

part proofs/places

import ./leads { are_valid, follow, is_closed, is_reached }
import ./positions { all_but, includes, is_rising }

// For each item, those that it's directly in a group with. A lead to a once-only item comes from
// another, and joins the two in both directions.
pub fn partners_of(leads: [List<Size>], marks: [Size]) -> List<List<Size>> {
  proved require are_valid(leads) and every mark in marks { mark < leads.size }
  claim never panics
  claim terminates
  claim result.size == leads.size and are_valid(result) and are_partners(leads, marks, result)

  followers = reversed(leads)
  once_only = follow(followers, marks)
  var is_once_only = List.filled(leads.size, false)
  for at, item in once_only {
    invariant every each, is_set in is_once_only { is_set == once_only[..at].has(each) }

    is_once_only[item] = true
  }

  prove every item in 0..leads.size { is_once_only[item] == leads_to_mark(leads, marks, item) } by {
    followers_lead_to_marks(leads, followers, marks, once_only, item)
  }

  List.filled_by(leads.size, item => {
    if not is_once_only[item] { return [] }
    merged(leads[item].filter(target => is_once_only[target]), followers[item])
  })
}

fn merged(take items: List<Size>, more: [Size]) -> List<Size> {
  claim never panics
  claim is_rising(result)
  claim every item: Size {
    result.has(item) == ((old items).has(item) or more.has(item))
  }

  items.extend(more)
  items.sort_by_int(item => item)
  items.dedup()
  items
}

// For each item, those that lead to it.
fn reversed(leads: [List<Size>]) -> List<List<Size>> {
  proved require are_valid(leads)
  claim never panics
  claim are_valid(result) and are_reversed(leads, result)

  var followers = List.filled(leads.size, List<Size>())
  for item, targets in leads {
    for at, target in targets {
      invariant every each, sources in followers {
        is_rising(sources) and every other: Size {
          sources.has(other)
            == ((other < item and leads[other].has(each))
              or (other == item and targets[..at].has(each)))
        }
      }

      followers[target].push(item)
    }
  }

  followers
}

// For each item, the last that it's joined to, directly or not. Partners lead to each other, so a
// group is all that's reached from one of its items.
pub fn last_of_groups(partners: [List<Size>]) -> List<Size> {
  proved require are_valid(partners)
  claim never panics
  claim terminates
  claim result.size == partners.size and are_lasts(partners, result, 0)

  var lasts: List<Size> = List.filled_by(partners.size, item => item)
  for last in reverse 0..partners.size {
    invariant lasts.size == partners.size and are_lasts(partners, lasts, last)

    if lasts[last] != last or partners[last].is_empty() {
      proof skipping_is_safe(partners, lasts, last)
      continue
    }

    group = follow(partners, [last])
    spec before = lasts
    for at, item in group {
      invariant every each, found in lasts {
        found == if group[..at].has(each) { max(before[each], last) } else { before[each] }
      }

      lasts[item] = max(lasts[item], last)
    }
  }

  lasts
}

// The claims above are written in terms of these definitions.

// Whether no closed set can have this item without a marked one.
pub spec fn leads_to_mark(leads: [List<Size>], marks: [Size], item: Size) -> Bool {
  every other: List<Size> {
    if other.has(item) and is_closed(leads, other) {
      any mark in marks { other.has(mark) }
    }
  }
}

pub spec fn are_partners(leads: [List<Size>], marks: [Size], partners: [List<Size>]) -> Bool {
  partners.size == leads.size and every item, joined in partners {
    every other in 0..leads.size {
      joined.has(other)
        == ((leads[item].has(other) and leads_to_mark(leads, marks, other))
          or (leads[other].has(item) and leads_to_mark(leads, marks, item)))
    }
  }
}

// Whether each item is reached from its last, and from no later item from `start` on.
pub spec fn are_lasts(partners: [List<Size>], lasts: [Size], start: Size) -> Bool {
  every item, last in lasts {
    last < lasts.size
      and (last == item or last >= start)
      and is_reached(partners, [last], item)
      and every later in max(last + 1, start)..lasts.size {
        not is_reached(partners, [later], item)
      }
  }
}
