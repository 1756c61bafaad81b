// The definitions and lemmas behind the claims in places.stet.

part of places

spec fn are_reversed(leads: [List<Size>], followers: [List<Size>]) -> Bool {
  followers.size == leads.size and every target, sources in followers {
    every item: Size {
      sources.has(item) == (item < leads.size and leads[item].has(target))
    }
  }
}

// A set is closed in one direction exactly when the rest of the list is closed in the other.
proof fn followers_lead_to_marks(
  leads: [List<Size>],
  followers: [List<Size>],
  marks: [Size],
  found: [Size],
  item: Size,
) {
  require leads.size <= Size.max_items(),
    are_valid(leads),
    are_reversed(leads, followers),
    item < leads.size
  require every mark in marks { mark < leads.size }
  require includes(found, marks), is_closed(followers, found)
  require every each in found { is_reached(followers, marks, each) }
  claim found.has(item) == leads_to_mark(leads, marks, item)

  if found.has(item) {
    prove every other: List<Size> {
      if other.has(item) and is_closed(leads, other) {
        any mark in marks { other.has(mark) }
      }
    } by {
      prove is_closed(followers, all_but(leads.size, other))
    }
  } else {
    prove is_closed(leads, all_but(leads.size, found))
  }
}

// An item that's joined to nothing, or whose group is done, is no other item's last.
proof fn skipping_is_safe(partners: [List<Size>], lasts: [Size], last: Size) {
  require last < lasts.size, lasts.size == partners.size, are_lasts(partners, lasts, last + 1)
  require lasts[last] != last or partners[last].is_empty()
  claim are_lasts(partners, lasts, last)

  prove every item in 0..lasts.size {
    if is_reached(partners, [last], item) { last <= lasts[item] }
  } by {
    if lasts[last] == last { prove is_closed(partners, [last]) }
  }
}
