// Works out which items are once-only, and where they're moved to. It knows nothing about keys.

import ./leads { follow }

// Returns each item's place: the last item of its group if it's once-only, or else itself.
pub fn places_of(leads: [List<Size>], marks: [Size]) -> List<Size> {
  followers = reversed(leads)
  var is_once_only = List.filled(leads.size, false)
  for item in follow(followers, marks) { is_once_only[item] = true }

  // A lead to a once-only item comes from another, and joins the two in both directions.
  partners = List.filled_by(leads.size, item => {
    if not is_once_only[item] { return [] }
    var joined = leads[item].filter(target => is_once_only[target]) + followers[item]
    joined.sort_by_int(partner => partner)
    joined.dedup()
    joined
  })

  last_of_groups(partners)
}

// For each item, those that lead to it.
fn reversed(leads: [List<Size>]) -> List<List<Size>> {
  var followers = List.filled(leads.size, List<Size>())
  for item, targets in leads {
    for target in targets { followers[target].push(item) }
  }

  followers
}

// For each item, the last that it's joined to, directly or not.
fn last_of_groups(partners: [List<Size>]) -> List<Size> {
  var lasts: List<Size> = List.filled_by(partners.size, item => item)
  for last in reverse 0..partners.size {
    if lasts[last] != last or partners[last].is_empty() { continue }
    for item in follow(partners, [last]) { lasts[item] = last }
  }

  lasts
}

// For each place, the items that have it.
pub fn items_by_place(places: [Size]) -> List<List<Size>> {
  var owned = List.filled(places.size, List<Size>())
  for item, place in places { owned[place].push(item) }
  owned
}
