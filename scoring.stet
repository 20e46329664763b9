// What an alignment is, and what it's worth. The package's claims are stated in these terms.

import ./word_rules { is_word_start }

part proofs/scoring

// For a character that directly follows the previous highlighted one, or that begins the text.
pub const run_bonus = 32

// For any other character that starts a word.
pub const word_bonus = 32

// For a query that spells the whole text, so that "milk" puts Milk before Milk Chocolate.
pub const whole_text_bonus = 8

// For each gap before a highlighted character, whatever its length.
pub const gap_penalty = 4

// For each character in a gap. Those before the first highlighted one are free, so that a file's
// name isn't marked down for the length of its folder's.
pub const skip_penalty = 1

// For each word of a search that's placed in any text but the item's main one.
pub const other_text_penalty = 16

// For each time that a word of a search uses a character that another word has already used.
pub const overlap_penalty = 32

// What a character is compared by, which is its code point under the case rule.
pub type MatchKey = u32

// No character has this key, so it can stand for one that mustn't be matched.
pub const no_key: MatchKey = 0x110000

// Whether the query from `letter` on is a subsequence of the keys from `at` on.
pub spec fn fits(query: [MatchKey], keys: [MatchKey], letter: Int, at: Int) -> Bool {
  decreases keys.size - at
  claim if result and 0 <= letter < query.size { query.size - letter <= keys.size - at }

  if letter >= query.size { return true }
  if letter < 0 or not (0 <= at < keys.size) { return false }
  fits(query, keys, letter, at + 1)
    or (keys[at] == query[letter] and fits(query, keys, letter + 1, at + 1))
}

pub spec fn rises(positions: [Size]) -> Bool {
  every at in 1..positions.size { positions[at - 1] < positions[at] }
}

// Whether the positions rise, and pick out the query from the keys.
pub spec fn spells(query: [MatchKey], keys: [MatchKey], positions: [Size]) -> Bool {
  positions.size == query.size and every letter, position in positions {
    position < keys.size
      and keys[position] == query[letter]
      and (letter == 0 or positions[letter - 1] < position)
  }
}

// Whether `positions` has the lower one where the two first differ, if they do.
pub spec fn is_no_later(positions: [Size], other: [Size]) -> Bool {
  positions.size == other.size and every letter, position in positions {
    if positions[..letter] == other[..letter] { position <= other[letter] }
  }
}

// The score for highlighting these positions of the text.
pub spec fn score_of(text: [Char], positions: [Size]) -> Int {
  earned(text, positions) + if 0 < positions.size == text.size { whole_text_bonus } else { 0 }
}

// What the characters earn one by one, less what their gaps cost.
pub spec fn earned(text: [Char], positions: [Size]) -> Int {
  position = positions.last() else return 0
  earlier = positions[..positions.size - 1]
  gap = position - end_of(earlier)
  if gap == 0 { return earned(text, earlier) + run_bonus }
  penalty = gap_penalty + if earlier.size == 0 { 0 } else { gap * skip_penalty }
  earned(text, earlier) + word_bonus_at(text, position) - penalty
}

// The position just after the last of these.
pub spec fn end_of(positions: [Size]) -> Int { (positions.last() else -1) + 1 }

pub spec fn word_bonus_at(text: [Char], position: Int) -> Int {
  opaque

  claim 0 <= result <= word_bonus

  if is_word_start(text, position) { word_bonus } else { 0 }
}
