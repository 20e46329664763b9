// Why the table finds the earliest of the best alignments. Each letter of a best alignment takes a
// step that keeps the best score within reach, and the table picks the first such step.

part of alignment

// Whether the most that can be earned from `start` is still possible with this letter at `at`.
spec fn Candidate.is_best_step(self, letter: Int, start: Int, at: Int) -> Bool {
  gain = if at == start {
    run_bonus
  } else {
    word_bonus_at(@text, at) - gap_penalty - skip_cost(letter, at - start)
  }

  @can_take(letter, at) and gain + @most(letter + 1, at + 1, false) >= @most(letter, start, false)
}

// Whether there's no best step from `start` that's before `end`.
spec fn Candidate.has_no_step_before(self, letter: Int, start: Int, end: Int) -> Bool {
  every at in start..end { not @is_best_step(letter, start, at) }
}

spec fn Candidate.takes_first_steps(self, positions: [Size]) -> Bool {
  every letter, position in positions {
    @has_no_step_before(letter, end_of(positions[..letter]), position)
  }
}

// The cells that the table passes over aren't best steps.
proof fn takes_first(candidate: Candidate, row: [Choice], letter: Int, start: Int, end: Int) {
  require 0 <= letter < candidate.query.size,
    0 <= start <= end < row.size,
    candidate.is_row(row, letter)
  require fits(candidate.query, candidate.keys, letter, letter + start)
  require end == start or row[start] == :skip
  require every skipped in start..end { row[skipped] != :always }
  claim candidate.has_no_step_before(letter, letter + start, letter + end)

  prove every at in letter + start..letter + end {
    not candidate.is_best_step(letter, letter + start, at)
  } by {
    if at > letter + start {
      gap_is_as_good(candidate, row, letter, start + 1, at - letter)
    }
  }
}

proof fn one_more_first_step(candidate: Candidate, positions: [Size], next: Size) {
  require candidate.takes_first_steps(positions)
  require candidate.has_no_step_before(positions.size, end_of(positions), next)
  claim candidate.takes_first_steps(positions + [next])
}

// An alignment earns no more than its first letters and the most that's left after them.
proof fn rest_earns_no_more(candidate: Candidate, positions: [Size], letters: Int) {
  require spells(candidate.query, candidate.keys, positions), 0 <= letters <= positions.size
  decreases positions.size - letters
  claim earned(candidate.text, positions)
    <= earned(candidate.text, positions[..letters])
      + candidate.most(letters, end_of(positions[..letters]), false)

  if letters < positions.size {
    start = end_of(positions[..letters])
    rest_earns_no_more(candidate, positions, letters + 1)
    rest_fits(candidate.query, candidate.keys, positions, letters + 1)
    if start < positions[letters] {
      gap_is_no_better(candidate, letters, start + 1, positions[letters])
    }
  }
}

proof fn best_alignment_takes_best_steps(candidate: Candidate, positions: [Size], letter: Int) {
  require spells(candidate.query, candidate.keys, positions), 0 <= letter < positions.size
  require earned(candidate.text, positions) == candidate.most(0, 0, false)
  claim candidate.is_best_step(letter, end_of(positions[..letter]), positions[letter])

  none_earns_more(candidate, positions, letter)
  rest_earns_no_more(candidate, positions, letter + 1)
  rest_fits(candidate.query, candidate.keys, positions, letter + 1)
}

proof fn first_steps_come_first(candidate: Candidate, positions: [Size], other: [Size]) {
  require candidate.takes_first_steps(positions), positions.size == candidate.query.size
  require spells(candidate.query, candidate.keys, other)
  require earned(candidate.text, other) == candidate.most(0, 0, false)
  claim is_no_later(positions, other)

  prove every letter in 0..positions.size {
    if positions[..letter] == other[..letter] { positions[letter] <= other[letter] }
  } by {
    best_alignment_takes_best_steps(candidate, other, letter)
  }
}
