// A slow, plain version of `plan_split`, which builds a file for every stretch of the list.
import cleancuts { File, Reason, Span, Ties, TooLarge }
import ./model { Model }

pub type Outcome = planned(List<File>) | refused(TooLarge)

// What the package answers, in a form that can be compared.
pub fn outcome<K: Key + Copy + Owned>(
  ties: Ties<K>,
  limit: Size,
  sizes: [Size],
  marks: [Size],
  header: [Size] = [],
) -> Outcome {
  files = ties.plan_split(limit, sizes, marks, header) catch refusal { return :refused(refusal) }
  :planned(files)
}

pub fn best_plan(
  model: Model,
  limit: Size,
  sizes: [Size],
  marks: [Size],
  header: [Size] = [],
) -> Outcome {
  count = model.items.size
  places = places_in(model, marks)
  has_header = not header.is_empty()
  is_header_over = model.with_needs(header).sum(item => sizes[item]) > limit
  is_header_once_only = model.with_needs(header).any(item => marks.has(item))
  for place in 0..count {
    alone = file_for(model, places, sizes, header, Span { start: place, end: place + 1 })
    reason: Reason = if is_header_over { :header_too_large } else { :place_too_large }
    if alone.size > limit {
      return :refused(TooLarge { reason, place, items: alone.items, has_header })
    }

    // A once-only item can't be in two files, so a header that has one allows no cut.
    so_far = file_for(model, places, sizes, header, Span { start: 0, end: place + 1 })
    if is_header_once_only and so_far.size > limit {
      return :refused(TooLarge {
        reason: :once_only_header,
        place,
        items: so_far.items,
        has_header,
      })
    }
  }

  // For each gap, the best files for the rest of the list.
  var best = List.filled(count + 1, List<File>())
  for start in reverse 0..count {
    var plans = List<List<File>>()
    for end in start + 1..=count {
      first = file_for(model, places, sizes, header, Span { start, end })
      if first.size <= limit { plans.push([first] + best[end]) }
    }

    best[start] = plans.min_by(files => rank(model, files)) else panic("each place fits alone")
  }

  :planned(best[0])
}

fn rank(model: Model, files: [File]) -> (Int, List<(Int, Int)>) {
  (files.size, files.map(file => (model.crossing(file.stretch.end).size, -file.stretch.end)))
}

pub fn places_in(model: Model, marks: [Size]) -> List<Size> {
  count = model.items.size
  is_once_only = List.filled_by(count, item => model.with_needs([item]).any(at => marks.has(at)))
  joins = model.needs.filter(need => is_once_only[need.item] and is_once_only[need.needed])
  var places: List<Size> = List.filled_by(count, item => item)
  while joins.first_where(need => places[need.item] != places[need.needed]) is some(need) {
    later = max(places[need.item], places[need.needed])
    places[need.item] = later
    places[need.needed] = later
  }

  places
}

fn file_for(model: Model, places: [Size], sizes: [Size], header: [Size], stretch: Span) -> File {
  all: List<Size> = List.filled_by(places.size, item => item)
  own = all.filter(item => stretch.start <= places[item] < stretch.end)
  items = model.with_needs(own + header)
  repeats = items.filter(item => not own.has(item))
  File { stretch, items, repeats, size: items.sum(item => sizes[item]) }
}
