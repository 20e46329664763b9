// Finds the best way to spell a query with a text's characters.
//
// It fills a table that has a row for each letter of the query, last letter first, and then reads
// the answer off from the first. A row's columns count the characters that have been skipped so
// far, so the cell for `letter` and `skipped` is about the text's position `letter + skipped`.

import ./scoring { bonus_after_gap, gap_penalty, run_bonus, skip_penalty, whole_text_bonus }

// The positions count characters from 0, and not bytes. There's one for each of the query's.
pub data Alignment { score: Int, positions: List<Size> }

// When it's best to highlight a cell's character. A run earns at least what a word start does, so a
// character that's worth taking after a gap is worth taking in a run too.
type Choice = skip | only_in_run | always

// Returns none if the query isn't a subsequence of `keys`, which is the text under the case rule.
// If several alignments are best, it returns the one whose positions come first.
pub fn best(query: [Char], keys: [Char], text: [Char]) -> Alignment? {
  require keys.size == text.size

  if query.is_empty() { return Alignment { score: 0, positions: [] } }
  if query.size > keys.size { return none }

  width = keys.size - query.size + 1
  var choices = List.filled(query.size * width, Choice.skip)
  var scores = List.filled(width, 0)

  // A row stops at the last character that leaves room for the letters after it. So each of its
  // cells leads to an alignment, and no score has to stand for "impossible".
  var columns = width
  for letter in reverse 0..query.size {
    columns = 1 + try keys[letter..letter + columns].find_last_where(key => key == query[letter])
    row = letter * width
    fill_row(query, keys, text, letter, edit scores[..columns], edit choices[row..row + columns])
  }

  bonus = if query.size == keys.size { whole_text_bonus } else { 0 }
  Alignment { score: scores[0] + bonus, positions: chosen_positions(choices, query.size, width) }
}

// A score is the most that the rest of the query can earn from a cell, if no gap is open there.
// `scores` comes in with those of the next letter's row, and leaves with this one's.
fn fill_row(
  query: [Char],
  keys: [Char],
  text: [Char],
  letter: Size,
  edit scores: [Int],
  edit choices: [Choice],
) {
  require letter < query.size, keys.size == text.size
  require 0 < scores.size == choices.size, letter + scores.size <= keys.size

  // The last cell's character matches, and can't be skipped.
  last = scores.size - 1
  var in_gap = scores[last] + bonus_after_gap(text, letter + last)  // The score if a gap is open.
  scores[last] += run_bonus
  choices[last] = :always

  for skipped in reverse 0..last {
    position = letter + skipped
    rest = scores[skipped]
    in_gap -= skip_penalty(letter)
    var score = in_gap - gap_penalty, choice = Choice.skip

    if keys[position] == query[letter] and rest + run_bonus >= score {
      score = rest + run_bonus
      ending_gap = rest + bonus_after_gap(text, position)
      choice = if ending_gap >= in_gap { :always } else { :only_in_run }
      in_gap = max(in_gap, ending_gap)
    }

    scores[skipped] = score
    choices[skipped] = choice
  }
}

// Follows the table's choices from its first cell.
fn chosen_positions(choices: [Choice], letters: Size, width: Size) -> List<Size> {
  var positions = List<Size>(), skipped = 0
  for letter in 0..letters {
    row = choices[letter * width..letter * width + width]
    if row[skipped] == :skip {
      skipped += row[skipped..].find(:always) else panic("a row's last cell is always taken")
    }

    positions.push(letter + skipped)
  }

  positions
}
