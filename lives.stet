// Sorts the mentions of keys into lives. A life is one meaning of a key: it lasts until the key is
// introduced again. Only mentions in the same life can be related.

part proofs/lives

import ./gaps { Extent, are_in_order }
import ./leads { are_valid, is_closed }
import ./positions { is_rising }
import ./relations {
  Mention, introductions, is_broken, is_live, is_live_first, is_mentioned_first, is_missing,
  key_crosses, meaning, mentions_by, needs, stands_alone,
}
import ./roles { Role }

pub data Life<K: Key + Copy + Owned> {
  key: K,
  // The positions of its first and last links.
  first: Size,
  last: Size,
  // How often its key has been introduced, in this life and earlier ones.
  introductions: Size,
  // The position of the last link that introduces or shares it. Without one, it ties nothing.
  last_provider: Size? = none,
}

// One mention of a key. A life's providers are chained through these, so that it needs no list.
pub data Link { item: Size, life: Size, earlier_provider: Size? }

pub type Lives<K: Key + Copy + Owned> {
  // They're in the order of their first mentions.
  pub readonly all: List<Life<K>>,
  // The position in `all` of each key's latest life.
  current: Map<K, Size>,
  pub readonly links: List<Link>,
  // The position of each item's first link. The last is for the item that hasn't ended yet.
  starts: List<Size>,
  // What each link was made from.
  pub readonly mentions: ProofOnly<List<Mention<K>>>,
}
  claim @links.size == @mentions.size
  claim are_grouped_by_item(@links, @starts)
  claim have_ends(@all, @links)
  claim are_successive(@all)
  claim every life in @all { life.introductions == 0 or life.last_provider is not none }
  claim are_current(@current, @all, @mentions)
  claim follow_mentions(@links, @all, @mentions)
  claim are_chained(@links, @all, @mentions)

pub fn Lives.new() -> Lives<K> {
  claim result.mentions.is_empty() and result.item_count() == 0 and result.is_between_items()

  Lives { all: [], current: Map(), links: [], starts: [0], mentions: proof_only([]) }
}

// The number of items that have ended, which is also the number of the next one.
pub fn Lives.item_count(self) -> Size { @starts.size - 1 }

// Records that the next item mentions these keys.
pub fn Lives.mention_all(edit self, keys: [K], role: Role) {
  spec item = (old self).item_count()

  claim @item_count() == item and @mentions == old @mentions + mentions_by(item, keys, role)

  list_start = @links.size
  for at, key in keys {
    invariant @item_count() == item and list_start <= @links.size

    // A key is skipped exactly when it came earlier in this list.
    invariant every other: K {
      @is_mentioned_since(list_start, other) == keys[..at].has(other)
    }

    @mention(key, role, list_start)
  }
}

// Records a mention, unless the key already has one in the list whose links begin at `list_start`.
fn Lives.mention(edit self, key: K, role: Role, list_start: Size) {
  claim if (old self).is_mentioned_since(list_start, key) {
    @mentions == old @mentions
  } else {
    @mentions == old @mentions + [Mention { item: @item_count(), key, role }]
  }

  claim @item_count() == (old self).item_count()

  item = @item_count()
  at = @links.size
  edit current = @current.get_or_insert(key, @all.size)
  is_new = current == @all.size
  if not is_new and @all[current].last >= list_start { return }
  earlier = if is_new { 0 } else { @all[current].introductions }
  if is_new or (role is :introduce and earlier > 0) {
    current = @all.size
    @all.push(Life { key, first: at, last: at, introductions: earlier })
  }

  edit life = @all[current]
  @links.push(Link { item, life: current, earlier_provider: life.last_provider })
  life.last = at
  if role is :introduce { life.introductions += 1 }
  if role is not :use { life.last_provider = at }
  @mentions = proof_only(@mentions + [Mention { item, key, role }])
}

pub fn Lives.end_item(edit self) {
  claim @item_count() == (old self).item_count() + 1 and @mentions == old @mentions
  claim @is_between_items()

  @starts.push(@links.size)
}

// For each life, the items from its first mention to its last. If nothing provides a life, its
// extent crosses no gap.
pub fn Lives.extents(self) -> List<Extent> {
  claim @are_extents(result) and are_in_order(result)
  claim if @is_between_items() {
    every extent in result { extent.last < @item_count() }
  }

  @all.map(life => {
    first = @links[life.first].item
    Extent { first, last: if life.last_provider is none { first } else { @links[life.last].item } }
  })
}

pub fn Lives.last_providing_item(self, life: Size) -> Size {
  proved require life < @all.size and @all[life].last_provider is not none

  @links[@all[life].last_provider else panic("only asked of a life that has a provider")].item
}

// For each item, the others that it leads to. Following them finds all that it needs.
pub fn Lives.leads(self) -> List<List<Size>> {
  proved require @is_between_items()
  claim result.size == @item_count() and are_valid(result)
  claim every items: List<Size> { is_closed(result, items) == stands_alone(@mentions, items) }

  leads = List.filled_by(@item_count(), item => @leads_of(item))
  prove every items: List<Size> { is_closed(leads, items) == stands_alone(@mentions, items) } by {
    closed_is_standing_alone(self, leads, items)
  }

  leads
}

// A mention leads to its life's last provider, and to the one before itself. Those reach the rest,
// so a transaction of n items has about 2 * n leads and not n * n.
fn Lives.leads_of(self, item: Size) -> List<Size> {
  // Calling `item_count` here would stop an importer's `must` line from using any claim that rests
  // on this function, since the prover then has to suppose that the call returns.
  proved require item + 1 < @starts.size
  claim is_rising(result) and @are_leads(item, result)

  var targets = List<Size>()
  for at in @starts[item]..@starts[item + 1] {
    invariant every target: Size {
      targets.has(target)
        == (target != item and any i in @starts[item]..at { @links_to(i, target) })
    }

    link = @links[at]
    if link.earlier_provider is some(earlier) and @links[earlier].item != item {
      targets.push(@links[earlier].item)
    }

    if @all[link.life].last_provider is some(last) and @links[last].item != item {
      targets.push(@links[last].item)
    }
  }

  // However many keys tie two items, a search only takes one step between them.
  targets.sort_by_int(target => target)
  targets.dedup()
  targets
}
