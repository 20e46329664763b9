// Finds the best way to spell a query with a text's characters.
//
// It fills a table that has a row for each letter of the query, last letter first, and then reads
// the answer off from the first. A row's columns count the characters that have been skipped so
// far, so the cell for `letter` and `skipped` is about the text's position `letter + skipped`.

must not panic

import ./scoring { MatchKey, earned, end_of, fits, is_no_later, score_of, spells, word_bonus_at }
import ./scoring { gap_penalty, run_bonus, skip_penalty, whole_text_bonus, word_bonus }
import ./word_starts

part proofs/alignment, proofs/earliest

// `keys` is the text under the case rule, and the query is under it too.
pub data Candidate { query: [MatchKey], keys: [MatchKey], text: [Char] }
  where keys.size == text.size

// The positions count characters from 0, and not bytes. There's one for each of the query's.
pub data Alignment { score: Int, positions: List<Size> }

// When it's best to highlight a cell's character. A run earns at least what a word start does, so a
// character that's worth taking after a gap is worth taking in a run too.
type Choice = skip | only_in_run | always

// Returns none if the query isn't a subsequence of the keys. If several alignments are best, it
// returns the one whose positions come first.
pub fn Candidate.best(self) -> Alignment? {
  require not @query.is_empty()
  claim (result is not none) == fits(@query, @keys, 0, 0)
  claim if result is some(best) {
    spells(@query, @keys, best.positions) and best.score == score_of(@text, best.positions)
  }

  // This leaves room to take a penalty off a score.
  claim if result is some(best) { best.score >= -(gap_penalty + skip_penalty) * @text.size }

  claim every other: List<Size> {
    if spells(@query, @keys, other) {
      result is some(best) and score_of(@text, other) <= best.score
    }
  }

  claim every other: List<Size> {
    if spells(@query, @keys, other)
        and result is some(best)
        and score_of(@text, other) == best.score {
      is_no_later(best.positions, other)
    }
  }

  prove every other: List<Size> {
    if spells(@query, @keys, other) {
      fits(@query, @keys, 0, 0) and earned(@text, other) <= @most(0, 0, false)
    }
  } by {
    none_earns_more(self, other, other.size)
  }

  if @query.size > @keys.size { return none }

  width = @keys.size - @query.size + 1

  // A size that saturates runs out of memory here, as does that of any table that's too large.
  var choices = List.filled(@query.size.saturating_mul(width), Choice.skip)
  var scores = List.filled(width, 0)

  // A row stops at the last character that leaves room for the letters after it. So each of its
  // cells leads to an alignment, and no score has to stand for "impossible".
  var columns = width
  for letter in reverse 0..@query.size {
    invariant 0 < columns <= width and scores.size == width and choices.size == @query.size * width

    // Here `letter` is the row that was filled last. It has just the cells that lead to an
    // alignment, and each score is the most that can be earned from there.
    invariant @row_ends(letter, columns)
    invariant every skipped in 0..columns {
      scores[skipped] == @most(letter, letter + skipped, false)
    }

    invariant @has_rows(choices, width, letter)

    columns = try @row_size(letter, columns)
    row = letter * width
    @fill_row(letter, edit scores[..columns], edit choices[row..row + columns])
  }

  bonus = if @query.size == @keys.size { whole_text_bonus } else { 0 }
  Alignment { score: scores[0] + bonus, positions: @chosen_positions(choices, width) }
}

// How many cells this letter's row has, given how many the next letter's has.
fn Candidate.row_size(self, letter: Size, next_size: Size) -> Size? {
  require letter < @query.size, letter + next_size <= @keys.size
  proved require @row_ends(letter + 1, next_size)
  claim if result is some(size) {
    0 < size <= next_size and @keys[letter + size - 1] == @query[letter] and @row_ends(letter, size)
  } else {
    not fits(@query, @keys, 0, 0)
  }

  last = @keys[letter..letter + next_size].find_last_where(key => key == @query[letter])
  proof ends_at_last_match(self, letter, next_size, (last else -1) + 1)
  proof later_letters_fit(@query, @keys, letter)
  (try last) + 1
}

// A score is the most that the rest of the query can earn from a cell, if no gap is open there.
// `scores` comes in with those of the next letter's row, and leaves with this one's.
fn Candidate.fill_row(self, letter: Size, edit scores: [Int], edit choices: [Choice]) {
  require letter < @query.size, 0 < scores.size == choices.size, letter + scores.size <= @keys.size
  proved require @row_ends(letter, scores.size)
  proved require every skipped, score in scores {
    fits(@query, @keys, letter + 1, letter + skipped + 1)
      and score == @most(letter + 1, letter + skipped + 1, false)
  }

  claim every skipped, score in scores { score == @most(letter, letter + skipped, false) }
  claim every skipped, choice in choices { choice == @best_choice(letter, letter + skipped) }

  // The last cell's character matches, and can't be skipped.
  last = scores.size - 1
  var in_gap = scores[last] + @bonus_after_gap(letter + last)  // The score if a gap is open.
  scores[last] += run_bonus
  choices[last] = :always

  for skipped in reverse 0..last {
    invariant in_gap == @most(letter, letter + skipped, true)

    position = letter + skipped
    rest = scores[skipped]
    if letter > 0 { in_gap -= skip_penalty }
    var score = in_gap - gap_penalty, choice = Choice.skip

    if @keys[position] == @query[letter] and rest + run_bonus >= score {
      score = rest + run_bonus
      ending_gap = rest + @bonus_after_gap(position)
      choice = if ending_gap >= in_gap { :always } else { :only_in_run }
      in_gap = max(in_gap, ending_gap)
    }

    scores[skipped] = score
    choices[skipped] = choice
  }
}

fn Candidate.bonus_after_gap(self, position: Size) -> Int {
  require position < @text.size
  claim result == word_bonus_at(@text, position)

  if word_starts.starts_word(@text, position) { word_bonus } else { 0 }
}

// Follows the table's choices from its first cell.
fn Candidate.chosen_positions(self, choices: [Choice], width: Size) -> List<Size> {
  require choices.size == @query.size * width
  proved require @has_rows(choices, width, 0) and fits(@query, @keys, 0, 0)
  claim spells(@query, @keys, result) and earned(@text, result) == @most(0, 0, false)
  claim every other: List<Size> {
    if spells(@query, @keys, other) and earned(@text, other) == @most(0, 0, false) {
      is_no_later(result, other)
    }
  } by {
    first_steps_come_first(self, result, other)
  }

  var positions = List<Size>(), skipped = 0
  for letter in 0..@query.size {
    invariant skipped >= 0 and end_of(positions) == letter + skipped
    invariant earned(@text, positions) + @most(letter, letter + skipped, false)
      == @most(0, 0, false)
    invariant @takes_first_steps(positions)

    row = choices[letter * width..letter * width + width]
    spec start = skipped
    if row[skipped] == :skip {
      proof gap_ends(self, row, letter, skipped)
      skipped += row[skipped..].find(:always) else never
    }

    proof takes_best(self, row, letter, start, skipped)
    proof takes_first(self, row, letter, start, skipped)
    proof one_more_first_step(self, positions, letter + skipped)
    positions.push(letter + skipped)
  }

  positions
}
