// Why the table finds the best alignment. `most` says what each cell is worth. No alignment earns
// more than that, and following each cell's `best_choice` earns just that.

part of alignment

spec fn Candidate.can_take(self, letter: Int, at: Int) -> Bool {
  0 <= letter < @query.size
    and 0 <= at < @keys.size
    and @keys[at] == @query[letter]
    and fits(@query, @keys, letter + 1, at + 1)
}

// The cost of skipping this many characters before a letter.
spec fn skip_cost(letter: Int, count: Int) -> Int {
  if letter == 0 { 0 } else { count * skip_penalty }
}

// The most that the query from `letter` on can earn in the text from `at` on, if it fits there.
spec fn Candidate.most(self, letter: Int, at: Int, is_in_gap: Bool) -> Int {
  decreases @keys.size - at

  // This is why no score overflows.
  spec left = max(@keys.size - at, 0)
  claim -(gap_penalty + skip_penalty) * left <= result <= run_bonus * left

  if letter >= @query.size or at >= @keys.size { return 0 }
  taking = @most(letter + 1, at + 1, false)
    + if is_in_gap { word_bonus_at(@text, at) } else { run_bonus }
  skipping = @most(letter, at + 1, true)
    - skip_cost(letter, 1)
    - if is_in_gap { 0 } else { gap_penalty }
  if not @can_take(letter, at) { return skipping }
  if fits(@query, @keys, letter, at + 1) { max(taking, skipping) } else { taking }
}

spec fn Candidate.best_choice(self, letter: Int, at: Int) -> Choice {
  if not @can_take(letter, at) { return :skip }
  rest = @most(letter + 1, at + 1, false)
  if @most(letter, at, true) == rest + word_bonus_at(@text, at) { return :always }
  if @most(letter, at, false) == rest + run_bonus { :only_in_run } else { :skip }
}

// Whether the rest of the query fits from just the first `size` cells of this letter's row.
spec fn Candidate.row_ends(self, letter: Int, size: Int) -> Bool {
  every at in letter..@keys.size + 1 { fits(@query, @keys, letter, at) == (at < letter + size) }
}

// Whether the row has the best choice in each cell from which the rest of the query fits.
spec fn Candidate.is_row(self, row: [Choice], letter: Int) -> Bool {
  every skipped, choice in row {
    if fits(@query, @keys, letter, letter + skipped) {
      choice == @best_choice(letter, letter + skipped)
    }
  }
}

// Whether the table's rows are filled from `first` on.
spec fn Candidate.has_rows(self, choices: [Choice], width: Int, first: Int) -> Bool {
  width == @keys.size - @query.size + 1
    and width > 0
    and first >= 0
    and choices.size == @query.size * width
    and every letter in first..@query.size {
      @is_row(choices[letter * width..letter * width + width], letter)
    }
}

// Whatever fits from one position fits from an earlier one.
pub proof fn fits_earlier(query: [MatchKey], keys: [MatchKey], letter: Int, early: Int, late: Int) {
  require 0 <= letter, 0 <= early <= late
  decreases late - early
  claim if fits(query, keys, letter, late) { fits(query, keys, letter, early) }

  if early < late { fits_earlier(query, keys, letter, early + 1, late) }
}

// If the query fits from a letter, what follows that letter fits one character later.
pub proof fn next_letter_fits(query: [MatchKey], keys: [MatchKey], letter: Int, at: Int) {
  require 0 <= letter, 0 <= at
  decreases keys.size - at
  claim if fits(query, keys, letter, at) { fits(query, keys, letter + 1, at + 1) }

  if at < keys.size { next_letter_fits(query, keys, letter, at + 1) }
}

proof fn later_letters_fit(query: [MatchKey], keys: [MatchKey], letter: Int) {
  require 0 <= letter
  decreases letter
  claim if fits(query, keys, 0, 0) { fits(query, keys, letter, letter) }

  if letter > 0 {
    later_letters_fit(query, keys, letter - 1)
    next_letter_fits(query, keys, letter - 1, letter - 1)
  }
}

proof fn ends_at_last_match(candidate: Candidate, letter: Int, next_size: Int, size: Int) {
  require 0 <= letter < candidate.query.size,
    0 <= size <= next_size,
    letter + next_size <= candidate.keys.size
  require candidate.row_ends(letter + 1, next_size)
  require size == 0 or candidate.keys[letter + size - 1] == candidate.query[letter]
  require every at in letter + size..letter + next_size {
    candidate.keys[at] != candidate.query[letter]
  }

  claim candidate.row_ends(letter, size)
}

// Keeping a gap open from `start` to `end` earns at most what's possible at `start`.
proof fn gap_is_no_better(candidate: Candidate, letter: Int, start: Int, end: Int) {
  require 0 <= letter < candidate.query.size, 0 <= start <= end
  require fits(candidate.query, candidate.keys, letter, end)
  decreases end - start
  claim fits(candidate.query, candidate.keys, letter, start)
  claim candidate.most(letter, end, true) - skip_cost(letter, end - start)
    <= candidate.most(letter, start, true)

  if start < end { gap_is_no_better(candidate, letter, start + 1, end) }
}

// After any alignment's first letters, the others fit.
pub proof fn rest_fits(query: [MatchKey], keys: [MatchKey], positions: [Size], letter: Int) {
  require spells(query, keys, positions), 0 <= letter <= positions.size
  decreases positions.size - letter
  claim fits(query, keys, letter, end_of(positions[..letter]))

  if letter < positions.size {
    rest_fits(query, keys, positions, letter + 1)
    fits_earlier(query, keys, letter, end_of(positions[..letter]), positions[letter])
  }
}

// After any alignment's first letters, the most that's left can't beat the first cell.
proof fn none_earns_more(candidate: Candidate, positions: [Size], letters: Int) {
  require spells(candidate.query, candidate.keys, positions), 0 <= letters <= positions.size
  decreases letters
  claim fits(candidate.query, candidate.keys, 0, 0)
  claim earned(candidate.text, positions[..letters])
      + candidate.most(letters, end_of(positions[..letters]), false)
    <= candidate.most(0, 0, false)

  rest_fits(candidate.query, candidate.keys, positions, letters)
  if letters > 0 {
    letter = letters - 1
    start = end_of(positions[..letter])
    none_earns_more(candidate, positions, letter)
    if start < positions[letter] {
      gap_is_no_better(candidate, letter, start + 1, positions[letter])
    }
  }
}

// Keeping a gap open loses nothing until a cell says to take its character.
proof fn gap_is_as_good(candidate: Candidate, row: [Choice], letter: Int, start: Int, end: Int) {
  require 0 <= letter < candidate.query.size,
    0 <= start <= end < row.size,
    candidate.is_row(row, letter)
  require fits(candidate.query, candidate.keys, letter, letter + start)
  require every skipped in start..end { row[skipped] != :always }
  decreases end - start
  claim fits(candidate.query, candidate.keys, letter, letter + end)
  claim candidate.most(letter, letter + end, true) - skip_cost(letter, end - start)
    == candidate.most(letter, letter + start, true)

  if start < end { gap_is_as_good(candidate, row, letter, start + 1, end) }
}

// A gap always ends, since the last cell that leaves room for the rest has to be taken.
proof fn gap_ends(candidate: Candidate, row: [Choice], letter: Int, start: Int) {
  require 0 <= letter < candidate.query.size,
    row.size == candidate.keys.size - candidate.query.size + 1,
    candidate.is_row(row, letter)
  require 0 <= start, fits(candidate.query, candidate.keys, letter, letter + start)
  decreases row.size - start
  claim start < row.size and any end in start..row.size { row[end] == :always }

  if fits(candidate.query, candidate.keys, letter, letter + start + 1) {
    gap_ends(candidate, row, letter, start + 1)
  }
}

// The next position that the table picks keeps the best score within reach.
proof fn takes_best(candidate: Candidate, row: [Choice], letter: Int, start: Int, end: Int) {
  require 0 <= letter < candidate.query.size,
    0 <= start <= end < row.size,
    candidate.is_row(row, letter)
  require fits(candidate.query, candidate.keys, letter, letter + start)
  require if row[start] == :skip { row[end] == :always } else { end == start }
  require every skipped in start..end { row[skipped] != :always }
  claim candidate.can_take(letter, letter + end)
  claim candidate.most(letter, letter + start, false)
    == candidate.most(letter + 1, letter + end + 1, false)
      + if end == start {
        run_bonus
      } else {
        word_bonus_at(candidate.text, letter + end) - gap_penalty - skip_cost(letter, end - start)
      }

  if start < end { gap_is_as_good(candidate, row, letter, start + 1, end) }
}
