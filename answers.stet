// The steps of `plan_split`. They work out what the Planner has to be told, and turn what it finds
// into Files or a refusal.

part of cleancuts

// Each item's place: the last item of its group if it's once-only, or else itself.
internal fn Ties.places(self, marks: [Size]) -> List<Size> {
  proved require every mark in marks { mark < @size }
  claim never panics
  claim terminates
  claim result.size == @size and are_places(@mentions(), marks, result)

  partners = partners_of(@leads, marks)
  proof partners_make_groups(self, marks, partners)
  last_of_groups(partners)
}

// Whether the header has a marked item, or needs one.
fn Ties.has_once_only_header(self, planner: Planner, marks: [Size]) -> Bool {
  proved require planner.leads == @leads
  claim never panics
  claim result == any item in planner.header { is_once_only(@mentions(), marks, item) }

  proof full_header_has_mark(self, planner, marks)
  held = Set.of(planner.full_header)
  marks.any(mark => held.has(mark))
}

// Each reason goes with a stretch that doesn't fit, and the refusal names that stretch's items.
fn Ties.refusal_at(self, planner: Planner, place: Size) -> TooLarge {
  proved require planner.leads == @leads and place < @size and not planner.fits(0, place + 1)
  claim never panics
  claim terminates
  claim result.place == place and is_right_refusal(@split_of(planner), result)

  proof planner_has_same_plans(self, planner)
  proof empty_header_stays_empty(planner)
  alone = Span { start: place, end: place + 1 }
  (reason, stretch) = if not planner.is_within_limit(0, 0) {
    (Reason.header_too_large, alone)
  } else if not planner.is_within_limit(alone.start, alone.end) {
    (Reason.place_too_large, alone)
  } else {
    (Reason.once_only_header, Span { start: 0, end: place + 1 })
  }

  var load = planner.new_load()
  items = planner.items_for(edit load, stretch.start, stretch.end)
  proof load_has_right_items(self, planner, load, items, stretch.start, stretch.end)
  TooLarge { reason, place, items, has_header: not planner.full_header.is_empty() }
}

fn Ties.files_for(self, planner: Planner, bounds: [Size]) -> List<File> {
  proved require planner.leads == @leads and planner.is_plan(bounds)
  claim never panics
  claim terminates
  claim result.size == bounds.size - 1 and are_right(@split_of(planner), result, bounds)
  claim every file in result { file.is_inside(@size) }

  var load = planner.new_load(), files = List<File>()
  files.reserve(bounds.size - 1)
  for at in 1..bounds.size {
    invariant files.size == at - 1 and are_right(@split_of(planner), files, bounds)

    files.push(@file_for(planner, edit load, Span { start: bounds[at - 1], end: bounds[at] }))
  }

  files
}

fn Ties.file_for(self, planner: Planner, edit load: Load, stretch: Span) -> File {
  proved require planner.leads == @leads and stretch.end <= @size
  proved require planner.fits(stretch.start, stretch.end)
  proved require load.has_header(planner.full_header, planner.sizes)
  claim never panics
  claim terminates
  claim load.has_header(planner.full_header, planner.sizes)
  claim result.stretch == stretch and is_right(@split_of(planner), result)
  claim result.is_inside(@size)

  items = planner.items_for(edit load, stretch.start, stretch.end)
  repeats = items.filter(item => not (stretch.start <= planner.places[item] < stretch.end))
  File { stretch, items, repeats, size: Size(load.size) }
}
