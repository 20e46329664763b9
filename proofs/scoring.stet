// Checks the weights against what the spec asks of them, whatever they're changed to. The other
// claims only say that the best score is found, and would hold if every weight were 0.

part of scoring

// What highlighting one more character adds to a score.
spec fn gain(text: [Char], earlier: [Size], position: Size) -> Int {
  earned(text, earlier + [position]) - earned(text, earlier)
}

pub proof fn a_run_beats_any_gap(text: [Char], earlier: [Size], next: Size, later: Size) {
  require next == end_of(earlier), next < later
  claim gain(text, earlier, next) > gain(text, earlier, later)
}

// The two texts differ in whether a word starts after the same gap.
pub proof fn a_word_start_earns_more(text: [Char], other: [Char], earlier: [Size], position: Size) {
  require position > end_of(earlier)
  require is_word_start(text, position), not is_word_start(other, position)
  claim gain(text, earlier, position) > gain(other, earlier, position)
}

// This is only for a gap between two highlighted characters.
pub proof fn a_wider_gap_earns_less(text: [Char], earlier: [Size], near: Size, far: Size) {
  require earlier.size > 0, end_of(earlier) < near < far
  require is_word_start(text, near) == is_word_start(text, far)
  claim gain(text, earlier, near) > gain(text, earlier, far)
}
