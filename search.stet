// Finds items by several words, in any order, across each item's texts. Each word is a Query.

part of abbrev

// The words that someone has typed, ready to be tried on any number of items.
pub type Search {
  words: List<Query>,
  phrase: Query,  // The words, joined by single spaces.
}

// The words are split at white space before the case rule is applied, so it can't change them.
pub fn Search.new(typed: Str, case_rule: CaseRule = :ignore_ascii) -> Search {
  characters = typed.char_list()
  words = characters.split_where(character => character.is_space()).filter(word => word.size > 0)
  Search {
    words: words.map(word => Query { keys: case_rule.keys(word), case_rule }),
    phrase: Query { keys: case_rule.keys(words.join([' '])), case_rule },
  }
}

// Whether each word matches one of the texts. It reads them at most once for each word, and doesn't
// allocate.
pub fn Search.matches(self, texts: [Text]) -> Bool {
  @words.all(word => texts.any(text => word.matches(text)))
}

// An item's score, and a list of the positions to highlight for each of its texts. The score adds
// up any number of words' scores, which an Int might not hold.
pub data SearchAlignment { score: i128, positions: List<List<Size>> }

// Scores one item's texts, of which the first is its main one. Returns none if they don't match.
pub fn Search.align(self, texts: [Text]) -> SearchAlignment? {
  // No word is scored until all of them are known to match.
  if not @matches(texts) { return none }

  var placements = List<Placement>()
  for word in @words { placements.push(try word.place(texts)) }
  apart = combined(placements, texts.size)

  if @words.size >= 2 and @phrase.place(texts) is some(phrase) and phrase.score >= apart.score {
    return combined([phrase], texts.size)
  }

  apart
}

// Where a word goes: `at` is the index of its text, and the score allows for which text that is.
data Placement { at: Size, score: Int, positions: List<Size> }

// Picks the text where this word scores most, or the earliest of those that tie.
fn Query.place(self, texts: [Text]) -> Placement? {
  var best: Placement? = none
  for at, text in texts {
    Alignment { score, positions } = @align(text) else continue
    placed = Placement {
      at,
      score: score - if at == 0 { 0 } else { other_text_penalty },
      positions,
    }

    if best is some(earlier) and earlier.score >= placed.score { continue }
    best = placed
  }

  best
}

// Adds up the words' scores, and merges their highlights.
fn combined(placements: [Placement], text_count: Size) -> SearchAlignment {
  var score: i128 = 0, positions = List.filled(text_count, List<Size>())
  for placement in placements {
    score += placement.score
    positions[placement.at].extend(placement.positions)
  }

  // A word never uses a character twice, so each repeat is an overlap.
  for edit used in positions {
    use_count = used.size
    used.sort()
    used.dedup()
    score -= overlap_penalty * (use_count - used.size)
  }

  SearchAlignment { score, positions }
}

// An item that a search found. It's borrowed from the caller's list, where it's at `index`. There's
// a list of positions for each of its texts.
pub data SearchMatch<Item> {
  item: read Item,
  index: Size,
  score: i128,
  positions: List<List<Size>>,
}

// Returns the items that match, best first. Those that tie keep their order, so a search with no
// words returns them all as given. `texts_of` is called once for each item, and gives its main text
// first.
pub fn Search.rank<Item>(
  self,
  items: [Item],
  texts_of: fn(Item) -> List<Text>,
) -> List<SearchMatch<Item>> {
  from items

  var matches = List<SearchMatch<Item>>()
  for index, item in items {
    SearchAlignment { score, positions } = @align(texts_of(item)) else continue
    matches.push(SearchMatch { item, index, score, positions })
  }

  matches.sort_with((a, b) => a.score > b.score)
  matches
}
