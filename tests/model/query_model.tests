// The model of a query, which tries every alignment.

import abbrev { Alignment }
import ./alphabet { Letter, Rule, is_same }

// Every way to spell what was typed, in dictionary order.
pub fn all_spellings(typed: [Letter], name: [Letter], rule: Rule) -> List<List<Size>> {
  var spellings: List<List<Size>> = [[]]
  for wanted in typed {
    var longer = List<List<Size>>()
    for spelling in spellings {
      for position in (spelling.last() else -1) + 1..name.size {
        if is_same(name[position], wanted, rule) { longer.push(spelling + [position]) }
      }
    }

    spellings = longer
  }

  spellings
}

// The rules in README.md. Marks are dropped first, and beyond each end there's a space.
fn starts_word(name: [Letter], at: Size) -> Bool {
  kinds = name.map(letter => letter.kind)
  before = kinds[..at].filter(kind => kind != :mark).reversed() + [:other, :other]
  after = kinds[at + 1..].filter(kind => kind != :mark) + [:other]
  match (before[1], before[0], kinds[at], after[0]) {
    (_, _, :mark | :apostrophe | :point | :other, _) => false
    (_, :number, :number, _) => false
    (:number, :point, :number, _) => false
    (_, :capital | :small, :small, _) => false
    (:capital | :small | :number, :apostrophe, :small, _) => false
    (_, :capital, :capital, next) => next == :small
    else => true
  }
}

// The table of weights in README.md.
pub fn score_of(name: [Letter], positions: [Size]) -> Int {
  var score = 0
  for letter, position in positions {
    gap = if letter == 0 { position } else { position - positions[letter - 1] - 1 }
    if gap == 0 or starts_word(name, position) { score += 32 }
    if gap > 0 { score -= 4 }
    if letter > 0 { score -= gap }
  }

  if not name.is_empty() and positions.size == name.size { score += 8 }
  score
}

pub fn best_of_all(typed: [Letter], name: [Letter], rule: Rule) -> Alignment? {
  var best: Alignment? = none
  for positions in all_spellings(typed, name, rule) {
    score = score_of(name, positions)
    if best is some(earlier) and earlier.score >= score { continue }
    best = Alignment { score, positions }
  }

  best
}
