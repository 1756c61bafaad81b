import cleancuts { Keys, Ties }

// Reads a list such as "+x ?x,=t - =t". Each word is an item, in which + introduces a key, ? uses
// one and = shares one. The word - is an item with no keys.
pub fn ties(list: Str) -> Ties<Text> { Ties.of(list.words().list(), keys_in) }

pub fn keys_in(word: Str) -> Keys<Text> {
  Keys { introduces: marked(word, "+"), uses: marked(word, "?"), shares: marked(word, "=") }
}

fn marked(word: Str, mark: Str) -> List<Text> {
  word.split(',').filter_map(part => part.strip_prefix(mark)).map(key => copy key)
}
