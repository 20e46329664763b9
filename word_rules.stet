// Says where words start, as README.md does. It's only for claims, and shares no code with
// word_starts.stet, so that a slip there can't change what's claimed.

import unicode

part proofs/word_rules

pub spec fn is_capital(character: Char) -> Bool {
  unicode.category(character) is :uppercase_letter | :titlecase_letter
}

// Any other letter, including those of scripts that have no capitals.
pub spec fn is_small(character: Char) -> Bool {
  unicode.category(character) is :lowercase_letter | :modifier_letter | :other_letter
}

pub spec fn is_number(character: Char) -> Bool {
  unicode.category(character) is :decimal_number | :letter_number | :other_number
}

pub spec fn is_mark(character: Char) -> Bool {
  unicode.category(character) is :nonspacing_mark | :spacing_mark | :enclosing_mark
}

pub spec fn is_apostrophe(character: Char) -> Bool { character is '\'' | '’' }

pub spec fn is_point(character: Char) -> Bool { character is '.' | ',' }

pub spec fn is_letter(character: Char) -> Bool { is_capital(character) or is_small(character) }

pub spec fn is_in_word(character: Char) -> Bool { is_letter(character) or is_number(character) }

pub spec fn without_marks(text: [Char]) -> [Char] {
  text.filter(character => not is_mark(character))
}

// A character's neighbors are found by passing over marks, and beyond each end there's a space.
pub spec fn is_word_start(text: [Char], position: Int) -> Bool {
  character = text.get(position) else return false
  before = without_marks(text[..position])
  previous = before.last() else ' '
  earlier = before.get(before.size - 2) else ' '
  next = without_marks(text[position + 1..]).first() else ' '

  is_after_decimal_point = is_point(previous) and is_number(earlier)
  if is_number(character) {
    return not is_number(previous) and not is_after_decimal_point
  }

  if is_capital(character) { return not is_capital(previous) or is_small(next) }
  is_after_contraction = is_apostrophe(previous) and is_in_word(earlier)
  is_small(character) and not is_letter(previous) and not is_after_contraction
}
