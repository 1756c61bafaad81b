// The definitions and lemmas behind the claims in leads.stet.

part of leads

// Whether a search has kept the items that it began with, and found nothing needless.
spec fn is_on_track(leads: [List<Size>], items: [Size], found: Set<Size>, pending: [Size]) -> Bool {
  (every item in items { found.has(item) })
    and (every item in pending { found.has(item) })
    and every item in found { item < leads.size and is_reached(leads, items, item) }
}

proof fn distinct_items_fit(items: Set<Size>, count: Size) {
  require every item in items { item < count }
  claim items.size <= count

  pigeonhole_in_range(items.keys(), item => item, 0, count)
}
