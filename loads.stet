// Keeps the size of a file as items are added to its header, each with all that it leads to.

import ./leads { are_valid, is_closed }
import ./positions { includes, is_rising, size_of }

pub type Load {
  // The header's come first, and then the others in the order in which they were found.
  pub readonly items: List<Size>,
  // A flag for each item of the whole list.
  is_held: List<Bool>,
  // An Int would overflow at 128 items of the largest size.
  pub readonly size: i128,
  // How many of the items are the header's, and the sum of their sizes.
  pub readonly header_count: Size,
  pub readonly header_size: i128,
}
  claim @items.all_distinct(item => item) and every item in @items { item < @is_held.size }
  claim every item, is_held in @is_held { is_held == @items.has(item) }
  claim 0 <= @size <= @items.size * (1 << 56)
  claim @header_count <= @items.size and 0 <= @header_size <= @header_count * (1 << 56)

pub spec fn Load.item_count(self) -> Int { @is_held.size }

// Whether it has all that its items lead to, and its size is theirs.
pub spec fn Load.is_complete(self, leads: [List<Size>], sizes: [Size]) -> Bool {
  @item_count() == leads.size and is_closed(leads, @items) and @size == size_of(sizes, @items)
}

// Whether this is what would be left if it were cleared.
pub spec fn Load.has_header(self, header: [Size], sizes: [Size]) -> Bool {
  @item_count() == sizes.size
    and @items[..@header_count] == header
    and @header_size == size_of(sizes, header)
}

// Whether it has the header that another one had.
pub spec fn Load.keeps_header(self, before: Load) -> Bool {
  @items[..@header_count] == before.items[..before.header_count]
    and @header_size == before.header_size
}

pub fn Load.new(header: [Size], sizes: [Size]) -> Load {
  proved require is_rising(header) and every item in header { item < sizes.size }
  claim never panics
  claim result.has_header(header, sizes)
    and result.items == header
    and result.size == size_of(sizes, header)

  var is_held = List.filled(sizes.size, false), size: i128 = 0
  for item in header {
    is_held[item] = true
    size += sizes[item]
  }

  Load { items: header, is_held, size, header_count: header.size, header_size: size }
}

// Takes out all but the header, in time that grows with neither the header nor the whole list.
pub fn Load.clear(edit self) {
  claim @item_count() == (old self).item_count() and @keeps_header(old self)
  claim @items.size == @header_count and @size == @header_size

  @rewind(@header_count, @header_size)
}

// Keeps only the first items, whose size is given.
fn Load.rewind(edit self, count: Size, size: i128) {
  proved require @header_count <= count <= @items.size and 0 <= size <= count * (1 << 56)
  claim @item_count() == (old self).item_count() and @keeps_header(old self)
  claim @items == (old @items)[..count] and @size == size

  for at in count..@items.size {
    invariant every other, is_held in @is_held {
      is_held == (@items[..count].has(other) or @items[at..].has(other))
    }

    @is_held[@items[at]] = false
  }

  @items.truncate(count)
  @size = size
}

// Adds these items and all that they lead to. It never looks past an item that's already held.
// It's inline because a plan calls it several times for each place.
pub inline fn Load.add(edit self, added: [Size], leads: [List<Size>], sizes: [Size]) {
  proved require are_valid(leads) and sizes.size == leads.size and @is_complete(leads, sizes)
  proved require every item in added { item < leads.size }
  claim never panics
  claim terminates
  claim @is_complete(leads, sizes) and includes(@items, old @items) and includes(@items, added)
  claim (old @items).is_prefix_of(@items)
  claim adds_only_needs(leads, old @items, added, @items) and @keeps_header(old self)

  var next = @items.size
  @hold(added, sizes)
  while next < @items.size {
    decreases leads.size - next
    invariant every at in 0..next { includes(@items, leads[@items[at]]) }
    invariant adds_only_needs(leads, old @items, added, @items) and @keeps_header(old self)

    @hold(leads[@items[next]], sizes)
    next += 1
    proof pigeonhole_in_range(@items, item => item, 0, leads.size)
  }
}

// Adds them only if its size stays within `room`, and returns whether it did.
pub fn Load.try_add(
  edit self,
  added: [Size],
  leads: [List<Size>],
  sizes: [Size],
  room: i128,
) -> Bool {
  proved require are_valid(leads) and sizes.size == leads.size and @is_complete(leads, sizes)
  proved require every item in added { item < leads.size }
  claim never panics
  claim terminates
  claim @is_complete(leads, sizes) and @keeps_header(old self)
  claim if result { includes(@items, added) and @size <= room }

  count = @items.size
  size = @size
  @add(added, leads, sizes)
  if @size <= room { return true }
  @rewind(count, size)
  false
}

// Whether every closed set that has `before` and `added` has all of `after`.
pub spec fn adds_only_needs(
  leads: [List<Size>],
  before: [Size],
  added: [Size],
  after: [Size],
) -> Bool {
  every other: List<Size> {
    if includes(other, before) and includes(other, added) and is_closed(leads, other) {
      includes(other, after)
    }
  }
}

inline fn Load.hold(edit self, added: [Size], sizes: [Size]) {
  proved require sizes.size == @item_count() and @size == size_of(sizes, @items)
  proved require every item in added { item < sizes.size }
  claim never panics
  claim sizes.size == @item_count() and @size == size_of(sizes, @items)
  claim (old @items).is_prefix_of(@items) and @keeps_header(old self)
  claim every item: Size {
    @items.has(item) == ((old @items).has(item) or added.has(item))
  }

  for at, item in added {
    invariant sizes.size == @item_count() and @size == size_of(sizes, @items)
    invariant every each: Size {
      @items.has(each) == ((old @items).has(each) or added[..at].has(each))
    }

    if @is_held[item] { continue }
    @is_held[item] = true
    @items.push(item)
    @size += sizes[item]
  }
}
