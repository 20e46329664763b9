// What follows from the rule for a word's turn.

part of abbrev

proof fn turn_harms_no_word(
  query: Query,
  texts: [Text],
  before: [Placement],
  word: Int,
  after: [Placement],
) {
  require 0 <= word < before.size == after.size, after == before.with_item_at(word, after[word])
  require every placement in before { rises(placement.positions) }
  require query.had_turn(texts, before.without(word), before[word], after[word])
  claim total_of(after) >= total_of(before)
  claim after == before or (is_alone(after, word) and not is_alone(before, word))
  claim every other in 0..before.size {
    if is_alone(before, other) { is_alone(after, other) }
  }

  if after[word] != before[word] {
    spec others = before.without(word)
    prove after.without(word) == others
    any_word_can_come_last(before, word)
    any_word_can_come_last(after, word)
    prove total_of(before) == total_of(others + [before[word]])
    prove total_of(after) == total_of(others + [after[word]])
    alone_shares_nothing(before, word)
  }
}

proof fn later_move_is_unseen(
  search: Search,
  word: Int,
  later: Int,
  first: [Placement],
  before: [Placement],
  after: [Placement],
) {
  require 0 <= word < first.size, 0 <= later < first.size, first.size == before.size == after.size
  require moves_before(search.words, word, later), after == before.with_item_at(later, after[later])
  claim search.others_at_turn(word, first, after) == search.others_at_turn(word, first, before)
}
