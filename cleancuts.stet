// Finds where a list can be divided without separating related items, and for other cuts says which
// keys would have to be carried across.
//
// Items are numbered from 0. Gap g is just before item g, so a cut there divides `items[..g]` from
// `items[g..]`, and a list of n items has the gaps 0 to n.
//
// This file has all that the package offers. `Ties.of` or a Builder reads a list's Keys, and every
// other call is a method of the Ties. The steps of `plan_split` are in answers.stet, and the terms
// that the claims use are in terms.stet.

pub module

part answers, terms, proofs/cleancuts, proofs/splits

import ./gaps { Gaps }
import ./leads { are_valid, follow, is_closed, is_reached }
import ./lives {
  Lives, broken_is_crossed, crossed_is_broken, lives_are_in_order, unprovided_are_missing,
}
import ./loads { Load }
import ./places { are_partners, last_of_groups, leads_to_mark, partners_of }
import ./plans { Planner, empty_header_stays_empty, misfit_stops_every_plan }
import ./positions { all_but, includes, is_rising, items_in, positions_where, size_of }
import ./relations {
  Mention, breaks_nothing, is_broken, is_forced, is_live_first, is_mentioned_first, is_missing,
  key_crosses, mentions_by, needs, stands_alone,
}
import ./splits {
  Split, are_grouped, are_places, covers, is_no_worse_plan, is_once_only, splits_no_group,
}

// The keys that one item mentions. An item needs every item that introduces or shares one of its
// keys, and two items are related if either needs the other.
pub data Keys<K: Key + Copy + Owned> {
  // A key that has been introduced before starts afresh here.
  introduces: List<K> = [],
  // These are read before the item's own introductions, so `x = x + 1` needs the earlier x.
  uses: List<K> = [],
  // These are read after them, so a line can both open a transaction and be part of it.
  shares: List<K> = [],
}

// The items `items[span.start..span.end]`.
pub data Span { start: Size, end: Size } where start <= end

// What it takes to divide the list at one gap. All three lists are empty if the cut is clean.
pub data Cut<K: Key + Copy + Owned> {
  gap: Size,
  carried: List<K>,
  // The earlier items that the second part needs, in order.
  prepend_to_second: List<Size>,
  // The later items that the first part needs, in order.
  append_to_first: List<Size>,
}

// One file of a plan.
pub data File {
  // It owns the items whose places are in here.
  stretch: Span,
  // Those that it owns, the header's and all that they need, in order.
  items: List<Size>,
  // The items that it holds but doesn't own, in order.
  repeats: List<Size>,
  // The sum of its items' sizes.
  size: Size,
}

// Why there's no plan. A refusal gives the first of these that's true at its place.
pub type Reason =
  // The header, with all that it needs, is over the limit by itself.
  | header_too_large
  // The place doesn't fit, even in a file of its own with the header.
  | place_too_large
  // The header is once-only, and the list needs a second file.
  | once_only_header

// A refusal to make a plan.
pub data TooLarge {
  reason: Reason,
  place: Size,
  // Those of the place and the header, with all that they need, in order. If the reason is a
  // once-only header, they include the earlier places' too.
  items: List<Size>,
  has_header: Bool,
}

// It leaves out the items, since there may be millions.
TooLarge is Shown {
  fn text(self) -> LogLine {
    match @reason {
      :header_too_large => "the header, with all that it needs, is over the limit by itself"
      :place_too_large if @has_header => {
        "the items of place {@place} and the header, with all that they need, are over the limit"
      }
      :place_too_large => "the items of place {@place}, with all that they need, are over the limit"
      :once_only_header => {
        "the header is once-only, but the list needs a second file from place {@place}"
      }
    }
  }
}

// Takes a list's keys an item at a time, so that the list itself needn't be in memory.
pub type Builder<K: Key + Copy + Owned> { lives: Lives<K> }
  claim @lives.is_between_items()

pub fn Builder.new() -> Builder<K> {
  claim never panics
  claim terminates
  claim result.lives.item_count() == 0 and result.lives.mentions.is_empty()

  Builder { lives: Lives.new() }
}

// Adds the list's next item.
pub fn Builder.add(edit self, keys: Keys<K>) {
  claim never panics
  claim terminates
  spec item = (old self).lives.item_count()

  claim @lives.item_count() == item + 1
  claim @lives.mentions == old @lives.mentions + mentions_in(keys, item)

  @lives.mention_all(keys.uses, :use)
  @lives.mention_all(keys.introduces, :introduce)
  @lives.mention_all(keys.shares, :share)
  @lives.end_item()
}

pub fn Builder.finish(take self) -> Ties<K> {
  claim never panics
  claim terminates
  claim result.size == (old self).lives.item_count() and result.mentions() == old @lives.mentions

  size = @lives.item_count()
  gaps = Gaps.new(size, @lives.extents())
  leads = @lives.leads()
  Ties { size, lives: take @lives, gaps, leads }
}

// What ties the items of one list together. It holds the keys, but not the items.
pub type Ties<K: Key + Copy + Owned> {
  // The number of items.
  pub readonly size: Size,
  lives: Lives<K>,
  // It has an extent for each life.
  gaps: Gaps,
  // Following these from an item finds all that it needs.
  leads: List<List<Size>>,
}
  claim @size == @lives.item_count() and @lives.is_between_items()
  claim @gaps.counts.size == @size + 1 and @lives.are_extents(@gaps.extents)
  claim @leads.size == @size and are_valid(@leads)
  claim every items: List<Size> { is_closed(@leads, items) == stands_alone(@mentions(), items) }

// Works out the ties of a list. `keys_of` is called once for each item, in order, and a failure of
// it is passed on.
pub fn Ties.of<K: Key + Copy + Owned, T: Any, E>(
  items: [T],
  keys_of: fn(T) -> Keys<K> fails E,
) -> Ties<K> fails E {
  // These two are kept apart so that an importer's `must` line can use the size by itself.
  claim if succeeds { result.size == items.size }
  claim if succeeds {
    result.mentions() == mentions_of(items.map(item => keys_of(item)))
  }

  var builder = Builder<K>.new()
  for at, item in items {
    invariant builder.lives.item_count() == at
    invariant builder.lives.mentions == mentions_of(items[..at].map(each => keys_of(each)))

    builder.add(keys_of(item))
  }

  builder.finish()
}

// Whether a cut at this gap separates no related items. The list's two ends are always clean.
pub fn Ties.is_clean(self, gap: Size) -> Bool {
  require gap <= @size
  claim never panics
  claim terminates
  claim result == breaks_nothing(@mentions(), gap)

  proof uncrossed_is_clean(self, gap)
  @live_count(gap) == 0
}

// The number of keys that relate an item before this gap to one after it.
pub fn Ties.live_count(self, gap: Size) -> Int {
  require gap <= @size
  claim never panics
  claim terminates
  claim result == @carried(gap).size

  @gaps.counts[gap]
}

// The keys that relate an item before this gap to one after it, each of them once, in the order of
// their first mentions. A key that's introduced again counts as a new one.
pub fn Ties.carried(self, gap: Size) -> List<K> {
  require gap <= @size
  claim never panics
  claim terminates
  claim every key: K { result.has(key) == key_crosses(@mentions(), key, gap) }
  claim every j in 0..result.size {
    every i in 0..j { result[i] != result[j] }
  }

  claim every j in 0..result.size {
    every i in 0..j { is_live_first(@mentions(), result[i], result[j], gap) }
  }

  crossing = @gaps.crossing(gap)
  keys = crossing.map(life => @lives.all[life].key)
  proof crossing_keys_are_carried(self, gap, crossing, keys)
  keys
}

// Divides the list at every clean cut. No piece is empty, so an empty list has none.
pub fn Ties.pieces(self) -> List<Span> {
  claim never panics
  claim terminates

  // They join back into the list.
  claim result.is_empty() == (@size == 0)
  claim every at, piece in result {
    piece.start == (if at == 0 { 0 } else { result[at - 1].end })
      and piece.start < piece.end
      and (at < result.size - 1 or piece.end == @size)
  }

  // Each stands alone, and none contains a clean cut.
  claim every piece in result {
    breaks_nothing(@mentions(), piece.start)
      and breaks_nothing(@mentions(), piece.end)
      and every gap in piece.start + 1..piece.end { not breaks_nothing(@mentions(), gap) }
  }

  // No item is left without something that it needs.
  claim every piece in result { stands_alone(@mentions(), items_in(piece.start, piece.end)) }

  proof counts_say_what_is_clean(self)
  clean = @gaps.clean
  List.filled_by(clean.size - 1, at => Span { start: clean[at], end: clean[at + 1] })
}

// Moves each end of a selection outward to the nearest clean cut. An empty selection already stands
// alone, so it stays as it is.
pub fn Ties.widen(self, selection: Span) -> Span {
  require selection.end <= @size
  claim never panics
  claim terminates
  claim result.start <= selection.start and selection.end <= result.end <= @size
  claim stands_alone(@mentions(), items_in(result.start, result.end))
  claim if selection.start == selection.end {
    result == selection
  } else {
    breaks_nothing(@mentions(), result.start)
      and breaks_nothing(@mentions(), result.end)
      and (every gap in result.start + 1..selection.start + 1 {
        not breaks_nothing(@mentions(), gap)
      })
      and every gap in selection.end..result.end { not breaks_nothing(@mentions(), gap) }
  }

  proof counts_say_what_is_clean(self)
  if selection.start == selection.end { return selection }
  Span {
    start: @gaps.clean_at_or_before(selection.start),
    end: @gaps.clean_at_or_after(selection.end),
  }
}

// Returns the selected items and all that they need, directly or not, in the list's order and with
// no repeats. Unlike `widen`, it leaves out the items in between.
pub fn Ties.with_needs(self, selection: [Size]) -> List<Size> {
  require every item in selection { item < @size }
  claim never panics
  claim terminates
  claim is_rising(result) and includes(result, selection) and stands_alone(@mentions(), result)
  claim every item in result { item < @size and is_forced(@mentions(), selection, item) }

  follow(@leads, selection)
}

// Describes the cut at this gap, with the items to repeat so that each part stands alone.
pub fn Ties.cut_at(self, gap: Size) -> Cut<K> {
  require gap <= @size
  claim never panics
  claim terminates

  spec first = items_in(0, gap)
  spec second = items_in(gap, @size)

  claim result.gap == gap and result.carried == @carried(gap)
  claim is_rising(result.prepend_to_second) and is_rising(result.append_to_first)
  claim stands_alone(@mentions(), first + result.append_to_first)
  claim stands_alone(@mentions(), result.prepend_to_second + second)
  claim every item in result.append_to_first {
    gap <= item < @size and is_forced(@mentions(), first, item)
  }

  claim every item in result.prepend_to_second {
    item < gap and is_forced(@mentions(), second, item)
  }

  needed = @needed_by_both_parts(gap)
  prepend_to_second = needed.filter(item => item < gap)
  append_to_first = needed.filter(item => item >= gap)
  proof part_stands_alone(self, gap, needed, first + append_to_first, true)
  proof part_stands_alone(self, gap, needed, prepend_to_second + second, false)
  Cut { gap, carried: @carried(gap), prepend_to_second, append_to_first }
}

// Both parts mention each life that crosses a cut, so both need all of its providers.
fn Ties.needed_by_both_parts(self, gap: Size) -> List<Size> {
  proved require gap <= @size
  claim is_rising(result) and stands_alone(@mentions(), result) and mends(@mentions(), gap, result)
  claim every item in result { item < @size and @both_parts_need(gap, item) }

  // Any one of a life's providers leads to the rest.
  crossing = @gaps.crossing(gap)
  providers = crossing.map(life => @lives.last_providing_item(life))
  prove every i, item in providers { item < @size and @both_parts_need(gap, item) } by {
    both_parts_need_provider(self, gap, crossing[i])
  }

  needed = follow(@leads, providers)
  proof providers_mend(self, gap, needed)
  needed
}

// Finds the gap that carries the fewest keys, among those at most `reach` from `wanted`. Of equals
// it takes the nearest, and then the earlier. The list's ends divide nothing, so they're never
// chosen, and the result is none if no other gap is in reach.
pub fn Ties.best_gap(self, wanted: Size, reach: Size) -> Size? {
  claim never panics
  claim terminates
  claim if result is some(found) { 0 < found < @size and (found - wanted).abs() <= reach }
  claim every gap in 1..@size {
    if (gap - wanted).abs() <= reach {
      result is some(found) and @is_no_more_damaging(found, gap, wanted)
    }
  }

  var best: Size? = none
  first = max(wanted - reach, 1)
  for gap in first..min(wanted + reach + 1, @size) {
    invariant if best is some(found) { first <= found < gap }

    if best is some(rival) and @damage(rival, wanted) <= @damage(gap, wanted) { continue }
    best = gap
  }

  best
}

fn Ties.damage(self, gap: Size, wanted: Size) -> (Int, Int) {
  proved require gap <= @size

  (@live_count(gap), (gap - wanted).abs())
}

// Describes the cut at `best_gap`.
pub fn Ties.best_cut(self, wanted: Size, reach: Size) -> Cut<K>? {
  claim never panics
  claim terminates
  claim if @best_gap(wanted, reach) is some(gap) {
    result is some(cut) and cut == @cut_at(gap)
  } else {
    result is none
  }

  @cut_at(try @best_gap(wanted, reach))
}

// Divides the list into the fewest files that each stand alone and are within the limit. Of such
// plans it takes the one whose first cut carries the fewest keys, and of equals the latest, and
// then likewise for each later cut. `sizes` has a size for each item.
//
// The items in `once_only`, and all that need them, are moved and never repeated. Those that are
// related form a group, and all take the place of its last item. Any other item's place is its own
// position.
//
// Every file also holds the items in `header` and all that they need. They keep their places. If
// one of them is once-only, it still isn't repeated, so the list has to fit in one file.
pub fn Ties.plan_split(
  self,
  limit: Size,
  sizes: [Size],
  once_only: [Size] = [],
  header: [Size] = [],
) -> List<File> fails TooLarge {
  require sizes.size == @size
  require every item in once_only { item < @size }
  require every item in header { item < @size }
  claim never panics
  claim terminates

  spec split = Split { mentions: @mentions(), places: @places(once_only), sizes, limit, header }
  spec is_header_once_only = any item in header { is_once_only(@mentions(), once_only, item) }

  // It's refused only if there's no plan, apart from any that would repeat a once-only header.
  claim if fails {
    every bounds: List<Size> {
      not split.is_plan(bounds) or (is_header_once_only and bounds.size > 2)
    }
  }

  // It names the earliest place that doesn't fit alone, or with such a header, the earliest that
  // doesn't fit in the one file.
  claim if fails refusal {
    if is_header_once_only {
      is_first_overflow(split, refusal)
    } else {
      is_first_misfit(split, refusal)
    }
  }

  // Its reason is true of the list, and no earlier reason is.
  claim if fails refusal {
    is_right_refusal(split, refusal)
      and (refusal.reason is not :once_only_header or is_header_once_only)
      and (refusal.reason is not :header_too_large or refusal.place == 0)
  }

  // The stretches cover the list. Each file holds its own items, the header's and all that they
  // need, and is within the limit.
  claim if succeeds { split.is_plan(bounds_of(result)) }
  claim if succeeds {
    every at, file in result {
      file.stretch.start == bounds_of(result)[at] and is_right(split, file)
    }
  }

  // This follows from `is_right`. It's repeated so that an importer's `must` line can use it, and
  // let the importer look up a file's items without a test.
  claim if succeeds {
    every file in result { file.is_inside(@size) }
  }

  // No other plan has fewer files, or as few and better cuts.
  claim if succeeds {
    every other: List<Size> {
      if split.is_plan(other) { is_no_worse_plan(@gaps.counts, bounds_of(result), other) }
    }
  }

  // No item is lost, and none that's once-only is replayed twice.
  claim if succeeds {
    every item in 0..@size {
      (any file in result { file.owns(item) })
        and has_no_second_home(result, item, is_once_only(@mentions(), once_only, item))
    }
  }

  places = @places(once_only)
  planner = Planner.new(@leads, places, sizes, limit, header)
  proof planner_has_same_plans(self, planner)

  // A once-only header can't be repeated, so the whole list has to fit in one file. With any other
  // header, there's a plan unless some place doesn't fit in a file of its own.
  if @has_once_only_header(planner, once_only) {
    if planner.first_overflow() is some(place) { fail @refusal_at(planner, place) }
  } else if planner.first_misfit() is some(place) {
    proof misfit_stops_every_plan(planner, place)
    fail @refusal_at(planner, place)
  }

  bounds = planner.bounds(@gaps.counts)
  files = @files_for(planner, bounds)
  prove bounds_of(files) == bounds
  prove if is_header_once_only { files.size <= 1 } by {
    if @size > 0 { prove planner.is_plan([0, @size]) }
  }

  prove every item in 0..@size {
    (any file in files { file.owns(item) })
      and has_no_second_home(files, item, is_once_only(@mentions(), once_only, item))
  } by {
    has_one_home(split, once_only, files, item)
  }

  files
}

// The keys that are used, but that no item introduces or shares, in the order of their first uses.
// They tie nothing together, and no repeated item can supply them.
pub fn Ties.missing_keys(self) -> List<K> {
  claim never panics
  claim terminates
  claim every key: K { result.has(key) == is_missing(@mentions(), key) }

  // No key is mentioned before itself, so none is reported twice.
  claim every j in 0..result.size {
    every i in 0..j { is_mentioned_first(@mentions(), result[i], result[j]) }
  }

  proof unprovided_are_missing(@lives)
  @lives.all.filter(life => life.last_provider is none).map(life => life.key)
}
