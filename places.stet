// Works out which items are once-only, and where they're moved to. It knows nothing about keys.

import ./gaps { is_rising }
import ./leads { are_valid, follow }

// Returns each item's place: the last item of its group if it's once-only, or else itself.
pub fn places_of(leads: [List<Size>], marks: [Size]) -> List<Size> {
  proved require are_valid(leads) and every mark in marks { mark < leads.size }
  claim result.size == leads.size and every place in result { place < leads.size }

  followers = reversed(leads)
  var is_once_only = List.filled(leads.size, false)
  for item in follow(followers, marks) { is_once_only[item] = true }

  // A lead to a once-only item comes from another, and joins the two in both directions.
  partners = List.filled_by(leads.size, item => {
    if not is_once_only[item] { return [] }
    var joined = leads[item].filter(target => is_once_only[target]) + followers[item]
    joined.sort_by_int(partner => partner)
    joined.dedup()
    joined
  })

  last_of_groups(partners)
}

// For each item, those that lead to it.
fn reversed(leads: [List<Size>]) -> List<List<Size>> {
  proved require are_valid(leads)
  claim never panics
  claim result.size == leads.size and are_valid(result)
  claim every target, sources in result {
    every item: Size {
      sources.has(item) == (item < leads.size and leads[item].has(target))
    }
  }

  var followers = List.filled(leads.size, List<Size>())
  for item, targets in leads {
    invariant followers.size == leads.size
    invariant every target, sources in followers {
      is_rising(sources) and every other: Size {
        sources.has(other) == (other < item and leads[other].has(target))
      }
    }

    for at, target in targets {
      invariant followers.size == leads.size
      invariant every each, sources in followers {
        is_rising(sources) and every other: Size {
          sources.has(other)
            == ((other < item and leads[other].has(each))
              or (other == item and targets[..at].has(each)))
        }
      }

      followers[target].push(item)
    }
  }

  followers
}

// For each item, the last that it's joined to, directly or not.
fn last_of_groups(partners: [List<Size>]) -> List<Size> {
  proved require are_valid(partners)
  claim result.size == partners.size and every last in result { last < partners.size }

  var lasts: List<Size> = List.filled_by(partners.size, item => item)
  for last in reverse 0..partners.size {
    if lasts[last] != last or partners[last].is_empty() { continue }
    for item in follow(partners, [last]) { lasts[item] = last }
  }

  lasts
}
