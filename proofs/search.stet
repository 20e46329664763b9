// Rules about searches that take more than one call to state.

part of abbrev

proof fn white_space_has_no_words(typed: [Char]) {
  decreases typed.size
  claim if typed.all(character => character.is_space()) { words_in(typed).is_empty() }

  if typed.size > 0 { white_space_has_no_words(typed[1..]) }
}

// One word alone has no overlaps.
proof fn one_placement_is_kept(found: SearchAlignment, placement: Placement) {
  require found.combines([placement]), placement.at < found.positions.size
  require rises(placement.positions)
  claim found.score == placement.score and found.positions[placement.at] == placement.positions

  spec used = found.positions[placement.at]
  same_members_sorted(used, placement.positions, (a, b) => a < b)
}

// A search for one word in one text gives what a query for that word does.
pub proof fn one_word_is_a_query(
  search: Search,
  query: Query,
  word: [Char],
  case_rule: CaseRule,
  text: Text,
) {
  require search.is_search_for([word], case_rule), query.is_query_for(word, case_rule)
  claim search.matches([text]) == query.matches(text)
  claim if search.align([text]) is some(found) {
    query.align(text) is some(best)
      and found.score == best.score
      and found.positions == [best.positions]
  }

  prove search.words[0].keys == query.keys
}

// Typing an item's whole main text has to put it before any item whose main text is longer,
// whatever that one's other texts are. This checks the weights against that harm, whatever they're
// changed to.
pub proof fn whole_main_text_wins(
  search: Search,
  words: [[Char]],
  case_rule: CaseRule,
  own: [Text],
  longer: [Text],
) {
  require search.is_search_for(words, case_rule), words.size > 0
  require own.size > 0, case_rule.is_same_text(own[0].char_list(), joined(words))
  require longer.size > 0, longer[0].char_list().size > own[0].char_list().size > 0
  claim if search.align(own) is some(found) and search.align(longer) is some(other) {
    other.score < found.score
  }

  whole_main_text_earns_full_marks(search, words, case_rule, own)
  longer_main_text_earns_less(search, words, case_rule, longer)
}

// Like every claim, this leaves out a case rule that panics or hangs.
internal spec fn CaseRule.is_same_text(self, a: [Char], b: [Char]) -> Bool {
  @keys(a) returns _
    and a.size == b.size
    and every at, character in a { @equates(character, b[at]) }
}

spec fn full_marks(size: Int) -> Int { size * scoring.run_bonus + scoring.whole_text_bonus }

proof fn whole_main_text_earns_full_marks(
  search: Search,
  words: [[Char]],
  case_rule: CaseRule,
  texts: [Text],
) {
  require search.is_search_for(words, case_rule), words.size > 0
  require texts.size > 0, case_rule.is_same_text(texts[0].char_list(), joined(words))
  require joined(words).size > 0
  claim if search.align(texts) is some(found) { found.score >= full_marks(joined(words).size) }

  spec main = texts[0].char_list()
  prove case_rule.keys(main) == search.phrase.keys
  fits_itself(search.phrase.keys, 0)
  if search.phrase.align(texts[0]) is some(best) { one_run_earns_full_marks(main, best.positions) }
  if words.size == 1 { prove search.words[0].keys == search.phrase.keys }
}

proof fn longer_main_text_earns_less(
  search: Search,
  words: [[Char]],
  case_rule: CaseRule,
  texts: [Text],
) {
  require search.is_search_for(words, case_rule), words.size > 0
  require texts.size > 0, texts[0].char_list().size > joined(words).size
  claim if search.align(texts) is some(found) { found.score < full_marks(joined(words).size) }

  if search.phrase.place(texts) is some(phrase) {
    placed_earns_at_most_full_marks(search.phrase, texts, phrase)
  }

  if search.placements(texts) is some(first) {
    words_earn_less(search, words, case_rule, texts, first)
    if search.after_turns(texts, first) returns last {
      words_earn_less(search, words, case_rule, texts, last)
    }
  }
}

// This holds wherever the words are, so it doesn't depend on how they move.
proof fn words_earn_less(
  search: Search,
  words: [[Char]],
  case_rule: CaseRule,
  texts: [Text],
  placements: [Placement],
) {
  require search.is_search_for(words, case_rule), words.size > 0
  require texts.size > 0, texts[0].char_list().size > joined(words).size
  require search.are_spelled(texts, placements)
  claim total_of(placements) < full_marks(joined(words).size)

  // At best, each word is one of the other texts.
  prove every at, placement in placements { placement.score <= full_marks(words[at].size) } by {
    // The same bound as for the phrase.
    placed_earns_at_most_full_marks(search.words[at], texts, placement)
  }

  placed_earns_at_most_full_marks(search.words[0], texts, placements[0])
  a_space_earns_more_than_a_whole_word(placements, words)
}

proof fn placed_earns_at_most_full_marks(word: Query, texts: [Text], placed: Placement) {
  require word.is_spelled(texts, placed)
  claim placed.score <= full_marks(word.keys.size)
  claim if texts[0].char_list().size > word.keys.size { placed.score < full_marks(word.keys.size) }
}

// Each word may be a whole text, but a phrase earns more than that for each of its spaces.
proof fn a_space_earns_more_than_a_whole_word(placements: [Placement], words: [[Char]]) {
  require placements.size == words.size > 0
  require every at, placement in placements { placement.score <= full_marks(words[at].size) }
  decreases words.size
  claim placements.sum(placement => placement.score)
    <= full_marks(joined(words).size) - (words.size - 1)

  last = words.size - 1
  if last > 0 {
    a_space_earns_more_than_a_whole_word(placements[..last], words[..last])
  }
}

// An item whose main text is the whole phrase has each of the words.
pub proof fn whole_main_text_matches(
  search: Search,
  words: [[Char]],
  case_rule: CaseRule,
  texts: [Text],
) {
  require search.is_search_for(words, case_rule)
  require texts.size > 0, case_rule.is_same_text(texts[0].char_list(), joined(words))
  claim search.matches(texts)

  spec keys = case_rule.keys(texts[0].char_list())
  prove every at, word in search.words { fits(word.keys, keys, 0, 0) } by {
    spec start = if at == 0 { 0 } else { joined(words[..at]).size + 1 }
    word_is_in_phrase(words, at, start)
    a_run_fits(word.keys, keys, start, 0)
    alignment.fits_earlier(word.keys, keys, 0, 0, start)
  }
}

proof fn word_is_in_phrase(words: [[Char]], at: Int, start: Int) {
  require 0 <= at < words.size, start == if at == 0 { 0 } else { joined(words[..at]).size + 1 }
  decreases words.size
  claim start + words[at].size <= joined(words).size
  claim every offset, character in words[at] { joined(words)[start + offset] == character }

  if at < words.size - 1 { word_is_in_phrase(words[..words.size - 1], at, start) }
}

proof fn a_run_fits(query: [MatchKey], keys: [MatchKey], start: Int, letter: Int) {
  require 0 <= letter, 0 <= start, start + query.size <= keys.size
  require every offset, key in query { keys[start + offset] == key }
  decreases query.size - letter
  claim fits(query, keys, letter, start + letter)

  if letter < query.size { a_run_fits(query, keys, start, letter + 1) }
}
