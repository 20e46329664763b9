// Decides where words start. It only looks at the text as it's written, so the case rule has no
// effect on it.

must not panic

import unicode
import ./word_rules { is_word_start, without_marks }

// `small` includes the letters of scripts that have no capitals. A `mark` is a combining character,
// such as an accent, which belongs to the character before it.
type Kind = capital | small | digit | mark | apostrophe | separator

fn kind_of(character: Char) -> Kind {
  claim (result == :capital) == word_rules.is_capital(character)
  claim (result == :small) == word_rules.is_small(character)
  claim (result == :digit) == word_rules.is_number(character)
  claim (result == :mark) == word_rules.is_mark(character)
  claim (result == :apostrophe) == word_rules.is_apostrophe(character)

  match character {
    'a'..='z' => :small
    'A'..='Z' => :capital
    '0'..='9' => :digit
    '\'' | '’' => :apostrophe
    ' '..='~' => :separator
    else => kind_in(unicode.category(character))
  }
}

table kind_in(category: unicode.Category) -> Kind {
  :uppercase_letter or :titlecase_letter => :capital
  :lowercase_letter or :modifier_letter or :other_letter => :small
  :decimal_number or :letter_number or :other_number => :digit
  :nonspacing_mark or :spacing_mark or :enclosing_mark => :mark
  else                                   => :separator
}

// Whether the character at this position begins a word.
pub fn starts_word(text: [Char], position: Size) -> Bool {
  require position < text.size
  claim result == is_word_start(text, position)
  claim never panics
  claim terminates

  match kind_of(text[position]) {
    :small => kind_before(text, position) is :digit | :separator
    :capital => kind_before(text, position) != :capital or kind_after(text, position) == :small
    :digit => kind_before(text, position) != :digit and not follows_decimal_point(text, position)
    :mark | :apostrophe | :separator => false
  }
}

// The kind of the previous character, apart from marks. An apostrophe only counts as one inside a
// word, as in "Ben's". Elsewhere it's a quotation mark, and so a separator.
fn kind_before(text: [Char], position: Size) -> Kind {
  require position < text.size

  previous = last_base(text[..position]) else return :separator
  kind = kind_of(text[previous])
  if kind != :apostrophe { return kind }
  earlier = last_base(text[..previous]) else return :separator
  if kind_of(text[earlier]) is :capital | :small | :digit { :apostrophe } else { :separator }
}

// Whether the previous two characters, apart from marks, are a number and a full stop or a comma.
fn follows_decimal_point(text: [Char], position: Size) -> Bool {
  require position < text.size

  previous = last_base(text[..position]) else return false
  text[previous] is '.' | ',' and kind_before(text, previous) == :digit
}

// The kind of the next character, apart from marks.
fn kind_after(text: [Char], position: Size) -> Kind {
  require position < text.size
  claim result == kind_of(without_marks(text[position + 1..]).first() else ' ')

  next = text[position + 1..].first_where(is_base) else return :separator
  kind_of(next)
}

// It's inline since a call here makes a long match take 40% longer.
inline fn last_base(text: [Char]) -> Size? {
  claim if result is some(last) {
    last < text.size and without_marks(text) == without_marks(text[..last]) + [text[last]]
  } else {
    without_marks(text).is_empty()
  }

  text.find_last_where(is_base)
}

fn is_base(character: Char) -> Bool { kind_of(character) != :mark }
