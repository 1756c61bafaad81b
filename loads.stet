// Keeps the size of a file as items are added to it, each with all that it leads to.

pub type Load {
  // They're in the order in which they were found.
  pub readonly items: List<Size>,
  // A flag for each item of the whole list.
  is_held: List<Bool>,
  // An Int would overflow at 128 items of the largest size.
  pub readonly size: i128,
}

pub fn Load.new(item_count: Size) -> Load {
  Load { items: [], is_held: List.filled(item_count, false), size: 0 }
}

// It takes time in proportion to what's held, and not to the whole list.
pub fn Load.clear(edit self) {
  for item in @items { @is_held[item] = false }
  @items.clear()
  @size = 0
}

// Adds these items and all that they lead to. It never looks past an item that's already held.
pub fn Load.add(edit self, added: [Size], leads: [List<Size>], sizes: [Size]) {
  var next = @items.size
  @hold(added, sizes)
  while next < @items.size {
    @hold(leads[@items[next]], sizes)
    next += 1
  }
}

fn Load.hold(edit self, added: [Size], sizes: [Size]) {
  for item in added {
    if @is_held[item] { continue }
    @is_held[item] = true
    @items.push(item)
    @size += sizes[item]
  }
}
