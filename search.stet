// Finds items by several words, in any order, across each item's texts. Each word is a Query.

part of abbrev

// The words that someone has typed, ready to be tried on any number of items.
pub type Search { words: List<Query> }

// The words are split at white space before the case rule is applied, so it can't change them.
pub fn Search.new(typed: Str, case_rule: CaseRule = :ignore_ascii) -> Search {
  characters = typed.char_list()
  words = characters.split_where(character => character.is_space()).filter(word => word.size > 0)
  Search { words: words.map(word => Query { keys: case_rule.keys(word), case_rule }) }
}

// Whether each word matches one of the texts. It reads them at most once for each word, and doesn't
// allocate.
pub fn Search.matches(self, texts: [Text]) -> Bool {
  @words.all(word => texts.any(text => word.matches(text)))
}
