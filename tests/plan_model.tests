// A slow, plain version of `plan_split`, which builds a file for every stretch of the list.
import cleancuts { File, Span, Ties, TooLarge }
import ./model { Model }

pub type Outcome = planned(List<File>) | refused(TooLarge)

// What the package answers, in a form that can be compared.
pub fn outcome<K: Key + Copy + Owned>(ties: Ties<K>, limit: Size, sizes: [Size]) -> Outcome {
  files = ties.plan_split(limit, sizes) catch refusal { return :refused(refusal) }
  :planned(files)
}

pub fn best_plan(model: Model, limit: Size, sizes: [Size]) -> Outcome {
  count = model.items.size
  for place in 0..count {
    alone = file_for(model, sizes, Span { start: place, end: place + 1 })
    if alone.size > limit { return :refused(TooLarge { place, items: alone.items }) }
  }

  // For each gap, the best files for the rest of the list.
  var best = List.filled(count + 1, List<File>())
  for start in reverse 0..count {
    var plans = List<List<File>>()
    for end in start + 1..=count {
      first = file_for(model, sizes, Span { start, end })
      if first.size <= limit { plans.push([first] + best[end]) }
    }

    best[start] = plans.min_by(files => rank(model, files)) else panic("each place fits alone")
  }

  :planned(best[0])
}

fn rank(model: Model, files: [File]) -> (Int, List<(Int, Int)>) {
  (files.size, files.map(file => (model.crossing(file.stretch.end).size, -file.stretch.end)))
}

fn file_for(model: Model, sizes: [Size], stretch: Span) -> File {
  own: List<Size> = List.filled_by(stretch.end - stretch.start, n => stretch.start + n)
  items = model.with_needs(own)
  repeats = items.filter(item => not own.has(item))
  File { stretch, items, repeats, size: items.sum(item => sizes[item]) }
}
