// What an alignment is worth. Each highlighted character earns one of the first two bonuses at
// most.

import ./words

// For a character that directly follows the previous highlighted one, or that begins the text.
pub const run_bonus = 32

// For any other character that starts a word.
pub const word_bonus = 32

// For a query that spells the whole text, so that "milk" puts Milk before Milk Chocolate.
pub const whole_text_bonus = 8

// For each gap before a highlighted character, whatever its length.
pub const gap_penalty = 4

// What the character at this position earns if it's highlighted after a gap.
pub fn bonus_after_gap(text: [Char], position: Size) -> Int {
  require position < text.size

  if words.starts_word(text, position) { word_bonus } else { 0 }
}

// What each character costs in the gap before this letter of the query. The first gap's are free,
// so that a file's name isn't marked down for the length of its folder's.
pub fn skip_penalty(letter: Int) -> Int {
  if letter == 0 { 0 } else { 1 }
}
