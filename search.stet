// Finds items by several words, in any order, across each item's texts. Each word is a Query.
// `Search.align` takes the four steps in README.md, through placing.stet, combining.stet and
// moving.stet.

part of abbrev

// The words that someone has typed, ready to be tried on any number of items.
pub type Search {
  words: List<Query>,
  phrase: Query,      // The words, joined by single spaces.
  turns: List<Size>,  // The words' indexes, in the order that they may move.
}
  // Each word has one turn.
  claim @turns.size == @words.size and every word in @turns { word < @words.size }
  claim every word in 0..@words.size { @turns.has(word) }
  claim every later in 0..@turns.size {
    every earlier in 0..later { moves_before(@words, @turns[earlier], @turns[later]) }
  }

// Words with fewer characters move first, and those as long in the order typed.
spec fn moves_before(words: [Query], one: Int, other: Int) -> Bool {
  size = words.get(one)?.keys.size else 0
  other_size = words.get(other)?.keys.size else 0
  if size != other_size { size < other_size } else { one < other }
}

// The words are split at white space before the case rule is applied, so it can't change them.
pub fn Search.new(typed: Str, case_rule: CaseRule = :ignore_ascii) -> Search {
  claim result.is_search_for(words_in(typed.char_list()), case_rule)
  claim if typed.char_list().all(character => character.is_space()) { result.words.is_empty() } by {
    white_space_has_no_words(typed.char_list())
  }

  characters = typed.char_list()
  words = characters.split_where(character => character.is_space()).filter(word => word.size > 0)
  var by_size = List.filled_by(words.size, at => (words[at].size, Size(at)))
  by_size.sort_by_int(((size, _)) => size)
  Search {
    words: words.map(word => Query { keys: case_rule.keys(word), case_rule }),
    phrase: Query { keys: case_rule.keys(phrase_of(words)), case_rule },
    turns: by_size.map(((_, at)) => at),
  }
}

fn phrase_of(words: [[Char]]) -> List<Char> {
  claim result == joined(words)

  words.join([' '])
}

internal spec fn words_in(typed: [Char]) -> [[Char]] {
  typed.split_where(character => character.is_space()).filter(word => word.size > 0)
}

internal spec fn joined(words: [[Char]]) -> [Char] {
  last = words.last() else return []
  if words.size == 1 { last } else { joined(words[..words.size - 1]) + [' '] + last }
}

spec fn Search.is_search_for(self, words: [[Char]], case_rule: CaseRule) -> Bool {
  @phrase.is_query_for(joined(words), case_rule)
    and @words.size == words.size
    and every at, word in @words { word.is_query_for(words[at], case_rule) }
}

spec fn Query.is_query_for(self, typed: [Char], case_rule: CaseRule) -> Bool {
  identical(@case_rule, case_rule)
    and @keys.size == typed.size
    and every at, key in @keys { key == case_rule.key(typed[at]) }
}

// Whether each word matches one of the texts. It reads them at most once for each word, and doesn't
// allocate.
pub fn Search.matches(self, texts: [Text]) -> Bool {
  claim result == every word in @words {
    any text in texts { word.matches(text) }
  }

  @words.all(word => texts.any(text => word.matches(text)))
}

// An item's score, and a list of the positions to highlight for each of its texts. The score adds
// up any number of words' scores, which an Int might not hold.
pub data SearchAlignment { score: i128, positions: List<List<Size>> }

// Scores one item's texts, of which the first is its main one. Returns none if they don't match.
pub fn Search.align(self, texts: [Text]) -> SearchAlignment? {
  claim (result is not none) == @matches(texts)

  // Each list rises, and is inside its text as `spans` requires.
  claim if result is some(found) {
    found.positions.size == texts.size and every at, used in found.positions {
      rises(used) and every position in used { position < texts[at].char_count() }
    }
  }

  claim if @words.is_empty() {
    result is some(found) and found.score == 0 and every used in found.positions { used.is_empty() }
  }

  // Otherwise it's the words, each placed on its own and then given its turn to move, unless the
  // phrase scores at least as much.
  claim if result is some(found) and not @words.is_empty() {
    @placements(texts) is some(first) and {
      last = if are_apart(first) { first } else { @after_turns(texts, first) }
      total = total_of(last)
      if @words.size >= 2 and @phrase.place(texts) is some(phrase) and phrase.score >= total {
        found.score == phrase.score and found.combines([phrase])
      } else {
        found.score == total and found.combines(last)
      }
    }
  }

  // No item scores less than it would if its words couldn't move.
  claim if result is some(found) and not @words.is_empty() {
    @placements(texts) is some(first)
      and found.score >= total_of(first)
      and if @words.size >= 2 and @phrase.place(texts) is some(phrase) {
        found.score >= phrase.score
      }
  }

  // Beyond the scans in `matches`, a text is only folded and scored if there's something to
  // highlight.
  claim if result is none or @words.is_empty() {
    CaseRule.keys never called and Candidate.best never called
  }

  // No word is scored until all of them are known to match.
  if not @matches(texts) { return none }

  // A picker opens with no words, and then there's nothing to place.
  if @words.is_empty() {
    return SearchAlignment { score: 0, positions: List.filled(texts.size, List<Size>()) }
  }

  placements = try @placements(texts)
  var by_words = combined(placements, texts)

  // One word has no other to overlap or to make a phrase with.
  if @words.size == 1 { return by_words }

  // In most items no words overlap, and then none would move.
  if by_words.has_overlaps(placements) {
    by_words = combined(@after_turns(texts, placements), texts)
  }

  if @phrase.place(texts) is some(phrase) and phrase.score >= by_words.score {
    return combined([phrase], texts)
  }

  by_words
}

// An item that a search found. It's borrowed from the caller's list, where it's at `index`. There's
// a list of positions for each of its texts.
pub data SearchMatch<Item> {
  item: read Item,
  index: Size,
  score: i128,
  positions: List<List<Size>>,
}

SearchMatch<Item> is Ranked {
  Listed = Item
  fn points(self) -> i128 { @score }
  spec fn item_index(self) -> Int { @index }
  spec fn is_in(self, items: [Item]) -> Bool {
    @index < items.size and identical(@item, items[@index])
  }
}

spec fn SearchMatch.standing(self, texts: [Text]) -> Standing {
  Standing { score: @score, length: main_size(texts), index: @index }
}

// Returns the items that match, best first, and those that tie go by the tie rule, which only looks
// at their main texts. A search with no words returns them all as given, whatever that rule.
// `texts_of` is called once for each item, gives its main text first, and mustn't fail.
pub fn Search.rank<Item>(
  self,
  items: [Item],
  texts_of: fn(Item) -> List<Text>,
  tie_rule: TieRule = :as_given,
) -> List<SearchMatch<Item>> {
  from items

  // Each result is one of the items, with its score and highlights.
  claim every found in result { found.is_in(items) }
  claim every found in result { @is_match_in(items, texts_of, found) }

  // No item that matches is left out.
  claim every index, item in items {
    if @matches(texts_of(item)) {
      any found in result { found.index == index }
    }
  }

  claim every later in 0..result.size {
    every earlier in 0..later {
      one = result[earlier].standing(texts_of(items[result[earlier].index]))
      other = result[later].standing(texts_of(items[result[later].index]))
      one.goes_before(other, tie_rule, not @words.is_empty())
    }
  }

  claim if @words.is_empty() {
    result.size == items.size
      and every place, found in result { found.index == place and found.score == 0 }
  }

  in_ranked_order(items, tie_rule, not @words.is_empty(), (index, item, counts_length) => {
    texts = texts_of(item)
    SearchAlignment { score, positions } = try @align(texts)
    length = if counts_length { main_length(texts) } else { 0 }
    Measured { found: SearchMatch { item, index, score, positions }, length }
  })
}

fn main_length(texts: [Text]) -> Size {
  claim result == main_size(texts)

  texts.first()?.char_count() else 0
}

internal spec fn main_size(texts: [Text]) -> Int {
  if texts.is_empty() { 0 } else { texts[0].char_list().size }
}

spec fn Search.is_match_in<Item>(
  self,
  items: [Item],
  texts_of: fn(Item) -> List<Text>,
  found: SearchMatch<Item>,
) -> Bool {
  found.is_in(items)
    and @align(texts_of(items[found.index])) is some(best)
    and best.score == found.score
    and best.positions == found.positions
}
