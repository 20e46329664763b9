// Checks the rules for word starts against what a reader expects of them, whatever they're changed
// to.

part of word_rules

pub proof fn only_letters_and_numbers_start_words(text: [Char], position: Size) {
  require position < text.size
  claim if is_word_start(text, position) { is_in_word(text[position]) }
}

// Otherwise typing a name's initials wouldn't favor it.
pub proof fn each_initial_starts_a_word(text: [Char], position: Size) {
  require position < text.size, position == 0 or text[position - 1] == ' '
  claim if is_in_word(text[position]) { is_word_start(text, position) }
}

pub proof fn small_letters_continue_a_word(text: [Char], position: Size) {
  require 0 < position < text.size, is_letter(text[position - 1])
  claim if is_small(text[position]) { not is_word_start(text, position) }
}

// Otherwise typing one size would favor another that ends the same way. No word starts inside a
// stretch of numbers and single points, such as 0.5 or 1,000.25, whatever is around it.
pub proof fn a_number_is_one_word(text: [Char], start: Size, end: Size) {
  require start < end <= text.size, is_number(text[start])
  require every at in start + 1..end {
    is_number(text[at]) or (is_point(text[at]) and is_number(text[at - 1]))
  }

  claim every at in start + 1..end { not is_word_start(text, at) }
}

// Adding an accent or a vowel sign anywhere neither breaks a word nor joins two.
pub proof fn a_mark_changes_no_word(start: [Char], mark: Char, end: [Char], position: Size) {
  require is_mark(mark), position < start.size + end.size

  spec moved = if position < start.size { position } else { position + 1 }
  spec marked = start + [mark] + end
  spec plain = start + end
  claim is_word_start(marked, moved) == is_word_start(plain, position)

  if position < start.size {
    prove marked[moved + 1..] == start[position + 1..] + [mark] + end
    prove plain[position + 1..] == start[position + 1..] + end
  } else {
    prove marked[..moved] == start + [mark] + end[..position - start.size]
    prove plain[..position] == start + end[..position - start.size]
  }
}
