// Sorts the mentions of keys into lives, and follows them to find what an item needs. A life is one
// meaning of a key: it lasts until the key is introduced again. Only mentions in the same life can
// be related.

pub type Role = use | introduce | share

pub data Life<K: Key + Copy + Owned> {
  key: K,
  // The first and the last item that mention it.
  first: Size,
  last: Size,
  // How often its key has been introduced, in this life and earlier ones.
  introductions: Size,
  // The position of the last link that introduces or shares it. Without one, it ties nothing.
  last_provider: Size? = none,
}

// One mention of a key. A life's providers are chained through these, so that it needs no list.
pub data Link { item: Size, life: Size, earlier_provider: Size? }

pub type Lives<K: Key + Copy + Owned> {
  // They're in the order of their first mentions.
  pub readonly all: List<Life<K>>,
  // The position in `all` of each key's latest life.
  current: Map<K, Size>,
  pub readonly links: List<Link>,
  // The position of each item's first link. The last is for the item that hasn't ended yet.
  starts: List<Size>,
}

pub fn Lives.new() -> Lives<K> { Lives { all: [], current: Map(), links: [], starts: [0] } }

// The number of items that have ended, which is also the number of the next one.
pub fn Lives.item_count(self) -> Size { @starts.size - 1 }

// Records that the next item mentions a key.
pub fn Lives.mention(edit self, key: K, role: Role) {
  item = @item_count()
  edit current = @current.get_or_insert(key, @all.size)
  is_new = current == @all.size
  earlier = if is_new { 0 } else { @all[current].introductions }
  if is_new or (role is :introduce and earlier > 0) {
    current = @all.size
    @all.push(Life { key, first: item, last: item, introductions: earlier })
  }

  edit life = @all[current]
  @links.push(Link { item, life: current, earlier_provider: life.last_provider })
  life.last = item
  if role is :introduce { life.introductions += 1 }
  if role is not :use { life.last_provider = @links.size - 1 }
}

pub fn Lives.end_item(edit self) { @starts.push(@links.size) }

pub fn Lives.last_providing_item(self, life: Size) -> Size {
  @links[@all[life].last_provider else panic("only asked of a life that has a provider")].item
}

// Returns these items and all that they need, directly or not, in order.
pub fn Lives.with_needs(self, items: [Size]) -> List<Size> {
  var found = Set.of(items), pending = found.keys(), followed = Set<Size>()
  while pending.pop() is some(item) {
    for link in @links[@starts[item]..@starts[item + 1]] {
      // Following each life once keeps a transaction of n items from taking n * n steps.
      if not followed.add(link.life) { continue }
      var next = @all[link.life].last_provider
      while next is some(at) {
        provider = @links[at]
        if found.add(provider.item) { pending.push(provider.item) }
        next = provider.earlier_provider
      }
    }
  }

  var in_order = found.keys()
  in_order.sort_by_int(item => item)
  in_order
}
