// Rules about queries that take more than one call to state.

part of abbrev

// Typing an item's whole text has to put it before any item whose text is longer. Otherwise there
// might be nothing that one could type to bring it to the top. This checks the weights against that
// harm, whatever they're changed to.
pub proof fn whole_text_wins(typed: Str, name: Str, longer: Str, case_rule: CaseRule) {
  require typed.char_list().size == name.char_list().size
  require 0 < name.char_list().size < longer.char_list().size

  spec query = Query(typed, case_rule)
  claim if query.align(name) is some(own) and query.align(longer) is some(other) {
    other.score < own.score
  }

  if query.align(name) is some(own) { one_run_earns_full_marks(name.char_list(), own.positions) }

  if query.align(longer) is some(other) {
    earns_at_most_full_marks(longer.char_list(), other.positions)
  }
}

pub proof fn a_text_matches_itself(name: Str, case_rule: CaseRule) {
  claim Query(name, case_rule).matches(name)

  fits_itself(Query(name, case_rule).keys, 0)
}

proof fn fits_itself(keys: [MatchKey], at: Int) {
  require 0 <= at
  decreases keys.size - at
  claim fits(keys, keys, at, at)

  if at < keys.size { fits_itself(keys, at + 1) }
}

proof fn one_run_earns_full_marks(text: [Char], positions: [Size]) {
  require every at, position in positions { position == at }
  claim scoring.earned(text, positions) == positions.size * scoring.run_bonus

  if positions.size > 0 {
    one_run_earns_full_marks(text, positions[..positions.size - 1])
  }
}

proof fn earns_at_most_full_marks(text: [Char], positions: [Size]) {
  require rises(positions)
  claim scoring.earned(text, positions) <= positions.size * scoring.run_bonus

  if positions.size > 0 {
    earns_at_most_full_marks(text, positions[..positions.size - 1])
  }
}
