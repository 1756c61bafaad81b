// A slow, plain version of the rules, which looks at every pair of items. It shares only the type
// Keys with the package.
import cleancuts { Keys, Ties }

// With so few keys, generated items often mention the same one.
pub type Name = a | b | c | d

pub type Verb = introduces | uses | shares

// Items are generated as short lists of these, since three lists each would leave few cuts clean.
pub type Line = blank | one(Verb, Name) | two(Verb, Name, Verb, Name) | many(Keys<Name>)
pub type Lines = List<Line> where it.size <= 14

pub fn keys_of(line: Line) -> Keys<Name> {
  match line {
    :blank => Keys {}
    :one(verb, name) => plus(Keys {}, verb, name)
    :two(verb, name, next_verb, next_name) => plus(plus(Keys {}, verb, name), next_verb, next_name)
    :many(keys) => keys
  }
}

fn plus(keys: Keys<Name>, verb: Verb, name: Name) -> Keys<Name> {
  match verb {
    :introduces => Keys { ..keys, introduces: keys.introduces + [name] }
    :uses => Keys { ..keys, uses: keys.uses + [name] }
    :shares => Keys { ..keys, shares: keys.shares + [name] }
  }
}

pub data Need { item: Size, needed: Size, name: Name }
pub data Model { items: List<Keys<Name>>, needs: List<Need> }

pub fn Model.new(lines: [Line]) -> Model {
  items = lines.map(keys_of)
  var needs = List<Need>()
  for item in 0..items.size {
    for needed in 0..items.size {
      for name in Name.all {
        if is_needed(items, item, needed, name) { needs.push(Need { item, needed, name }) }
      }
    }
  }

  Model { items, needs }
}

fn is_needed(items: [Keys<Name>], item: Size, needed: Size, name: Name) -> Bool {
  provided = introduction(items, needed + 1, name)
  provides(items[needed], name)
    and ((items[item].uses.has(name) and introduction(items, item, name) == provided)
      or (provides(items[item], name) and introduction(items, item + 1, name) == provided))
}

fn provides(keys: Keys<Name>, name: Name) -> Bool {
  keys.introduces.has(name) or keys.shares.has(name)
}

// The item that a name refers to at a gap: its latest introduction, or else its first one.
fn introduction(items: [Keys<Name>], gap: Size, name: Name) -> Int? {
  items[..gap].find_last_where(keys => keys.introduces.has(name))
    else items.find_where(keys => keys.introduces.has(name))
}

pub fn Model.crossing(self, gap: Size) -> Set<Name> {
  Set.of(@needs.filter(need => (need.item < gap) != (need.needed < gap)).map(need => need.name))
}

// The keys that cross a gap, ordered by the first mention of the introduction that's in force
// there.
pub fn Model.carried(self, gap: Size) -> List<Name> {
  crossing = @crossing(gap)
  var names = List<Name>()
  for item, keys in @items {
    for (list, read_at) in [(keys.uses, item), (keys.introduces + keys.shares, item + 1)] {
      for name in list {
        is_in_force = introduction(@items, read_at, name) == introduction(@items, gap, name)
        if crossing.has(name) and is_in_force { names.push_unique(name) }
      }
    }
  }

  names
}

pub fn Model.is_clean(self, gap: Size) -> Bool { @crossing(gap).is_empty() }

pub fn Model.with_needs(self, selection: [Size]) -> List<Size> {
  var found = Set.of(selection)
  while @needs.first_where(need => found.has(need.item) and not found.has(need.needed))
      is some(need) {
    found.add(need.needed)
  }

  found.keys().sorted()
}

pub fn ties_and_model(lines: [Line]) -> (Ties<Name>, Model) {
  (Ties.of(lines, keys_of), Model.new(lines))
}

// What the items of a file need when it's read alone, by their numbers in the whole list.
pub fn needs_afresh(lines: [Line], file: [Size]) -> List<Need> {
  alone = Model.new(file.map(item => lines[item]))
  alone.needs.map(need => Need { ..need, item: file[need.item], needed: file[need.needed] })
}

pub fn needs_in_list(model: Model, file: [Size]) -> List<Need> {
  model.needs.filter(need => file.has(need.item))
}
