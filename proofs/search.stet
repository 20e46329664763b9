// Rules about searches that take more than one call to state.

part of abbrev

proof fn white_space_has_no_words(typed: [Char]) {
  decreases typed.size
  claim if typed.all(character => character.is_space()) { words_in(typed).is_empty() }

  if typed.size > 0 { white_space_has_no_words(typed[1..]) }
}

// A search for one word in one text gives what a query for that word does.
pub proof fn one_word_is_a_query(
  search: Search,
  query: Query,
  word: [Char],
  case_rule: CaseRule,
  text: Text,
) {
  require search.is_search_for([word], case_rule), query.is_query_for(word, case_rule)
  claim search.matches([text]) == query.matches(text)
  claim if search.align([text]) is some(found) {
    query.align(text) is some(best)
      and found.score == best.score
      and found.positions == [best.positions]
  }

  prove search.words[0].keys == query.keys
}

// Whether there's a main text, which isn't empty and is just these words.
internal spec fn is_named(texts: [Text], words: [[Char]], case_rule: CaseRule) -> Bool {
  main_size(texts) > 0 and case_rule.is_same_text(texts[0].char_list(), joined(words))
}

// Like every claim, this leaves out a case rule that panics or hangs.
spec fn CaseRule.is_same_text(self, a: [Char], b: [Char]) -> Bool {
  @keys(a) returns _
    and a.size == b.size
    and every at, character in a { @equates(character, b[at]) }
}

// Whether this is the search for these words, and they're the whole main text.
spec fn Search.names(self, texts: [Text], words: [[Char]], case_rule: CaseRule) -> Bool {
  @is_search_for(words, case_rule) and is_named(texts, words, case_rule)
}

// Whether this is the search for these words, and the main text is longer than their phrase.
spec fn Search.falls_short_of(self, texts: [Text], words: [[Char]], case_rule: CaseRule) -> Bool {
  @is_search_for(words, case_rule) and words.size > 0 and main_size(texts) > joined(words).size
}

// Typing an item's whole main text has to put it before any item whose main text is longer,
// whatever that one's other texts are. This checks the weights against that harm, whatever they're
// changed to.
pub proof fn whole_main_text_wins(
  search: Search,
  words: [[Char]],
  case_rule: CaseRule,
  own: [Text],
  longer: [Text],
) {
  require search.names(own, words, case_rule), main_size(longer) > main_size(own)
  claim if search.align(own) is some(found) and search.align(longer) is some(other) {
    other.score < found.score
  }

  whole_main_text_earns_full_marks(search, words, case_rule, own)
  longer_main_text_earns_less(search, words, case_rule, longer)
}

proof fn whole_main_text_earns_full_marks(
  search: Search,
  words: [[Char]],
  case_rule: CaseRule,
  texts: [Text],
) {
  require search.names(texts, words, case_rule)
  claim if search.align(texts) is some(found) { found.score >= full_marks(joined(words).size) }

  spec main = texts[0].char_list()
  prove case_rule.keys(main) == search.phrase.keys
  fits_itself(search.phrase.keys, 0)
  if search.phrase.align(texts[0]) is some(best) { one_run_earns_full_marks(main, best.positions) }
  if words.size == 1 { prove search.words[0].keys == search.phrase.keys }
}

proof fn longer_main_text_earns_less(
  search: Search,
  words: [[Char]],
  case_rule: CaseRule,
  texts: [Text],
) {
  require search.falls_short_of(texts, words, case_rule)
  claim if search.align(texts) is some(found) { found.score < full_marks(joined(words).size) }

  if search.phrase.place(texts) is some(phrase) {
    placed_earns_at_most_full_marks(search.phrase, texts, phrase)
  }

  if search.placements(texts) is some(first) {
    words_earn_less(search, words, case_rule, texts, first)

    // The same bound holds once the words have moved.
    if search.after_turns(texts, first) returns last {
      words_earn_less(search, words, case_rule, texts, last)
    }
  }
}

// An item whose main text is the whole phrase has each of the words.
pub proof fn whole_main_text_matches(
  search: Search,
  words: [[Char]],
  case_rule: CaseRule,
  texts: [Text],
) {
  require search.names(texts, words, case_rule)
  claim search.matches(texts)

  spec keys = case_rule.keys(texts[0].char_list())
  prove every at, word in search.words { fits(word.keys, keys, 0, 0) } by {
    spec start = if at == 0 { 0 } else { joined(words[..at]).size + 1 }
    word_is_in_phrase(words, at, start)
    a_run_fits(word.keys, keys, start, 0)
    alignment.fits_earlier(word.keys, keys, 0, 0, start)
  }
}

proof fn word_is_in_phrase(words: [[Char]], at: Int, start: Int) {
  require 0 <= at < words.size, start == if at == 0 { 0 } else { joined(words[..at]).size + 1 }
  decreases words.size
  claim start + words[at].size <= joined(words).size
  claim every offset, character in words[at] { joined(words)[start + offset] == character }

  if at < words.size - 1 { word_is_in_phrase(words[..words.size - 1], at, start) }
}

proof fn a_run_fits(query: [MatchKey], keys: [MatchKey], start: Int, letter: Int) {
  require 0 <= letter, 0 <= start, start + query.size <= keys.size
  require every offset, key in query { keys[start + offset] == key }
  decreases query.size - letter
  claim fits(query, keys, letter, start + letter)

  if letter < query.size { a_run_fits(query, keys, start, letter + 1) }
}
