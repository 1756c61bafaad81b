// The steps of `plan_split`. They work out what the Planner has to be told, and turn what it finds
// into Files or a refusal.

part of cleancuts

fn has_any(items: [Size], wanted: [Size]) -> Bool {
  claim never panics
  claim result == any item in wanted { items.has(item) }

  held = Set.of(items)
  wanted.any(item => held.has(item))
}

fn Ties.refusal_at(self, planner: Planner, place: Size) -> TooLarge {
  proved require planner.leads == @leads and place < @size and not planner.fits(0, place + 1)
  claim never panics
  claim terminates
  claim result.place == place and is_right_refusal(@split_of(planner), result)

  proof planner_has_same_plans(self, planner)
  reason: Reason = if not planner.is_within_limit(0, 0) {
    :header_too_large
  } else if not planner.is_within_limit(place, place + 1) {
    :place_too_large
  } else {
    :once_only_header
  }

  proof empty_header_stays_empty(planner)
  var load = planner.new_load()
  items =
    @items_for(planner, edit load, if reason is :once_only_header { 0 } else { place }, place + 1)
  TooLarge { reason, place, items, has_header: not planner.full_header.is_empty() }
}

fn Ties.files_for(self, planner: Planner, bounds: [Size]) -> List<File> {
  proved require planner.leads == @leads and planner.is_plan(bounds)
  claim never panics
  claim terminates
  claim result.size == bounds.size - 1 and are_right(@split_of(planner), result, bounds)
  claim every file in result { file.is_inside(@size) }

  var load = planner.new_load(), files = List<File>()
  files.reserve(bounds.size - 1)
  for at in 1..bounds.size {
    invariant files.size == at - 1 and are_right(@split_of(planner), files, bounds)

    files.push(@file_for(planner, edit load, Span { start: bounds[at - 1], end: bounds[at] }))
  }

  files
}

fn Ties.file_for(self, planner: Planner, edit load: Load, stretch: Span) -> File {
  proved require planner.leads == @leads and stretch.end <= @size
  proved require planner.fits(stretch.start, stretch.end)
  proved require load.has_header(planner.full_header, planner.sizes)
  claim never panics
  claim terminates
  claim load.has_header(planner.full_header, planner.sizes)
  claim result.stretch == stretch and is_right(@split_of(planner), result)
  claim result.is_inside(@size)

  items = @items_for(planner, edit load, stretch.start, stretch.end)
  repeats = items.filter(item => not (stretch.start <= planner.places[item] < stretch.end))
  File { stretch, items, repeats, size: Size(load.size) }
}

fn Ties.items_for(self, planner: Planner, edit load: Load, start: Size, end: Size) -> List<Size> {
  proved require planner.leads == @leads and start <= end <= @size
  proved require load.has_header(planner.full_header, planner.sizes)
  claim never panics
  claim terminates
  claim load.has_header(planner.full_header, planner.sizes)
  claim @split_of(planner).are_items_for(result, start, end)
  claim load.size == size_of(planner.sizes, result)
  claim planner.fits(start, end) == (load.size <= planner.limit)

  planner.items_for(edit load, start, end)
}

// Each item's place: the last item of its group if it's once-only, or else itself.
internal fn Ties.places(self, marks: [Size]) -> List<Size> {
  proved require every mark in marks { mark < @size }
  claim never panics
  claim terminates
  claim result.size == @size and are_places(@mentions(), marks, result)

  partners = partners_of(@leads, marks)
  proof partners_make_groups(self, marks, partners)
  last_of_groups(partners)
}
