// Follows items to the other items that they lead to. It knows nothing about keys.
//
// `leads[item]` lists the items that one item leads to directly.

part proofs/leads

import ./positions { includes, is_rising }

// Whether each item's leads are in the list, and none of them is repeated.
pub spec fn are_valid(leads: [List<Size>]) -> Bool {
  every targets in leads {
    is_rising(targets) and every target in targets { target < leads.size }
  }
}

// Whether these items include all that they lead to.
pub spec fn is_closed(leads: [List<Size>], items: [Size]) -> Bool {
  every item, targets in leads { not items.has(item) or includes(items, targets) }
}

// Whether following the leads from `items` comes to this one.
pub spec fn is_reached(leads: [List<Size>], items: [Size], item: Size) -> Bool {
  every other: List<Size> {
    if includes(other, items) and is_closed(leads, other) { other.has(item) }
  }
}

// Returns these items and all that they lead to, directly or not, in order.
pub fn follow(leads: [List<Size>], items: [Size]) -> List<Size> {
  proved require are_valid(leads) and every item in items { item < leads.size }
  claim never panics
  claim terminates
  claim is_rising(result) and includes(result, items) and is_closed(leads, result)
  claim every item in result { item < leads.size and is_reached(leads, items, item) }

  var found = Set.of(items), pending = found.keys()
  proof distinct_items_fit(found, leads.size)
  while pending.pop() is some(item) {
    // An item is only ever pending once, when it's first found.
    decreases pending.size + leads.size - found.size
    invariant is_on_track(leads, items, found, pending) and found.size <= leads.size
    invariant every each in found {
      pending.has(each) or every target in leads[each] { found.has(target) }
    }

    spec surplus = pending.size - found.size
    for at, target in leads[item] {
      invariant found.has(item) and is_on_track(leads, items, found, pending)
      invariant pending.size - found.size == surplus
      invariant every i in 0..at { found.has(leads[item][i]) }
      invariant every each in found {
        each == item or pending.has(each) or every next in leads[each] { found.has(next) }
      }

      if found.add(target) { pending.push(target) }
    }

    proof distinct_items_fit(found, leads.size)
  }

  var in_order = found.keys()
  in_order.sort_by_int(item => item)
  in_order
}
