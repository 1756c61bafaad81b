// Sorts the mentions of keys into lives. A life is one meaning of a key: it lasts until the key is
// introduced again. Only mentions in the same life can be related.

pub type Role = use | introduce | share

pub data Life<K: Key + Copy + Owned> {
  key: K,
  // The first and the last item that mention it.
  first: Size,
  last: Size,
  // How often its key has been introduced, in this life and earlier ones.
  introductions: Size,
  // Whether an item introduces or shares it. If none does, it ties nothing together.
  is_provided: Bool,
}

pub type Lives<K: Key + Copy + Owned> {
  // They're in the order of their first mentions.
  pub readonly all: List<Life<K>>,
  // The position in `all` of each key's latest life.
  current: Map<K, Size>,
}

pub fn Lives.new() -> Lives<K> { Lives { all: [], current: Map() } }

// Records that an item mentions a key. Mentions have to come in the order of their items.
pub fn Lives.mention(edit self, item: Size, key: K, role: Role) {
  edit current = @current.get_or_insert(key, @all.size)
  is_new = current == @all.size
  earlier = if is_new { 0 } else { @all[current].introductions }
  if is_new or (role is :introduce and earlier > 0) {
    current = @all.size
    @all.push(Life { key, first: item, last: item, introductions: earlier, is_provided: false })
  }

  edit life = @all[current]
  life.last = item
  if role is :introduce { life.introductions += 1 }
  if role is not :use { life.is_provided = true }
}
