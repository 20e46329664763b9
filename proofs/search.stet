// Rules about searches that take more than one call to state.

part of abbrev

proof fn white_space_has_no_words(typed: [Char]) {
  decreases typed.size
  claim if typed.all(character => character.is_space()) { words_in(typed).is_empty() }

  if typed.size > 0 { white_space_has_no_words(typed[1..]) }
}

// One word alone has no overlaps.
proof fn one_placement_is_kept(found: SearchAlignment, placement: Placement) {
  require found.combines([placement]), placement.at < found.positions.size
  require rises(placement.positions)
  claim found.score == placement.score and found.positions[placement.at] == placement.positions

  spec used = found.positions[placement.at]
  same_members_sorted(used, placement.positions, (a, b) => a < b)
  prove every at, other in found.positions { at == placement.at or other.size == 0 } by {
    if other.size > 0 { prove other.has(other[0]) }
  }

  sum_differs_at(found.positions, placement.at, each => each.size, _ => 0)
}

// A search for one word in one text gives what a query for that word does.
pub proof fn one_word_is_a_query(
  search: Search,
  query: Query,
  word: [Char],
  case_rule: CaseRule,
  text: Text,
) {
  require search.is_search_for([word], case_rule), query.is_query_for(word, case_rule)
  claim search.matches([text]) == query.matches(text)
  claim if search.align([text]) is some(found) {
    query.align(text) is some(best)
      and found.score == best.score
      and found.positions == [best.positions]
  }

  prove search.words[0].keys == query.keys
  prove identical(search.words[0], query)
}
