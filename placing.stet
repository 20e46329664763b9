// Finds the best place for a word of a search among an item's texts.

part of abbrev

fn Search.placements(self, texts: [Text]) -> List<Placement>? {
  claim (result is not none) == @matches(texts)
  claim if result is some(all) {
    all.size == @words.size and every at, word in @words { word.place(texts) == all[at] }
  }

  claim if result is some(all) { @are_spelled(texts, all) }

  var placements = List<Placement>()
  for word in @words { placements.push(try word.place(texts)) }
  placements
}

// Picks the text where this word scores most, or the earliest of those that tie. If it's given what
// the other words use, it keeps off those characters.
fn Query.place(self, texts: [Text], others: read Usage? = none) -> Placement? {
  proved require if others is some(usage) { usage.covers(texts) and not @keys.is_empty() }
  claim if others is none {
    (result is not none) == any text in texts { @matches(text) }
  }

  claim if result is some(placed) {
    placed.at < texts.size
      and @align_in(texts, placed.at, others) is some(best)
      and placed.score == best.score - penalty_in(placed.at)
      and placed.positions == best.positions
  }

  claim every at in 0..texts.size {
    @align_in(texts, at, others) returns _
      and if @align_in(texts, at, others) is some(other) {
        result is some(placed) and placed.beats(other, at)
      }
  }

  claim if result is some(placed) { @is_spelled(texts, placed) }

  var best: Placement? = none
  for at in 0..texts.size {
    invariant if best is some(placed) { placed.at < at }

    // The best so far beats each text that has been tried.
    invariant every earlier in 0..at {
      @align_in(texts, earlier, others) returns _
        and if @align_in(texts, earlier, others) is some(other) {
          best is some(placed) and placed.beats(other, earlier)
        }
    }

    Alignment { score, positions } = @align_in(texts, at, others) else continue
    placed = Placement {
      at,
      score: score - if at == 0 { 0 } else { other_text_penalty },
      positions,
    }

    if best is some(leader) and leader.score >= placed.score { continue }
    best = placed
  }

  best
}

fn Query.align_in(self, texts: [Text], at: Size, others: read Usage?) -> Alignment? {
  require at < texts.size
  proved require if others is some(usage) { usage.covers(texts) and not @keys.is_empty() }

  // A word that's placed on its own has a query's best alignment.
  claim if others is none { result == @align(texts[at]) }

  if others is some(usage) { @align_unused(texts[at], usage.counts[at]) } else { @align(texts[at]) }
}

// As `align`, but with just the characters whose count is 0. The others still make gaps and decide
// where words start.
fn Query.align_unused(self, text: Str, counts: [Int]) -> Alignment? {
  proved require not @keys.is_empty() and counts.size == text.char_list().size

  spec all_keys = @case_rule.keys(text.char_list())
  claim if result is some(best) {
    spells(@keys, all_keys, best.positions)
      and are_unused(best.positions, counts)
      and best.score == score_of(text.char_list(), best.positions)
  }

  // This leaves room to take a penalty off a score.
  claim if result is some(best) {
    best.score >= -(scoring.gap_penalty + scoring.skip_penalty) * counts.size
  }

  claim every other: List<Size> {
    if spells(@keys, all_keys, other) and are_unused(other, counts) {
      result is some(best)
        and score_of(text.char_list(), other) <= best.score
        and if score_of(text.char_list(), other) == best.score {
          is_no_later(best.positions, other)
        }
    }
  }

  prove every other: List<Size> {
    if spells(@keys, all_keys, other) { fits(@keys, all_keys, 0, 0) }
  } by {
    alignment.rest_fits(@keys, all_keys, other, 0)
  }

  if not @matches(text) { return none }
  characters = text.char_list()
  var keys = @case_rule.keys(characters)
  for position, count in counts {
    if count > 0 { keys[position] = no_key }
  }

  Candidate { query: @keys, keys, text: characters }.best()
}

spec fn are_unused(positions: [Size], counts: [Int]) -> Bool {
  every position in positions { position < counts.size and counts[position] <= 0 }
}
