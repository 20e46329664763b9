// Finds the best place for a word of a search among an item's texts.

part of abbrev

fn Search.placements(self, texts: [Text]) -> List<Placement>? {
  claim (result is not none) == @matches(texts)
  claim if result is some(all) {
    all.size == @words.size and every at, word in @words { word.place(texts) == all[at] }
  }

  claim if result is some(all) { @are_spelled(texts, all) }

  var placements = List<Placement>()
  for word in @words { placements.push(try word.place(texts)) }
  placements
}

// Places this word on its own, as if there were no others.
fn Query.place(self, texts: [Text]) -> Placement? {
  claim (result is not none) == any text in texts { @matches(text) }
  claim if result is some(placed) { @is_spelled(texts, placed) }

  // It has a query's best alignment in its text, and that beats the best in each of the others.
  claim if result is some(placed) {
    @align(texts[placed.at]) is some(best) and placed.positions == best.positions
  }

  claim every at, text in texts {
    @align(text) returns _
      and if @align(text) is some(other) { result is some(placed) and placed.beats(other, at) }
  }

  @place_avoiding(texts, Usage.empty())
}

// Picks the text where this word scores most without the characters that are in use, or the
// earliest of those that tie.
fn Query.place_avoiding(self, texts: [Text], usage: Usage) -> Placement? {
  proved require usage.is_inside(texts)
  claim if result is some(placed) {
    placed.at < texts.size
      and @align_avoiding(texts[placed.at], usage.counts_in(placed.at)) is some(best)
      and placed.score == best.score - penalty_in(placed.at)
      and placed.positions == best.positions
  }

  claim every at, text in texts {
    @align_avoiding(text, usage.counts_in(at)) returns _
      and if @align_avoiding(text, usage.counts_in(at)) is some(other) {
        result is some(placed) and placed.beats(other, at)
      }
  }

  claim if result is some(placed) { @is_spelled(texts, placed) }

  var best: Placement? = none
  for at, text in texts {
    invariant if best is some(placed) { placed.at < at }

    // The best so far beats each text that has been tried.
    invariant every earlier in 0..at {
      @align_avoiding(texts[earlier], usage.counts_in(earlier)) returns _
        and if @align_avoiding(texts[earlier], usage.counts_in(earlier)) is some(other) {
          best is some(placed) and placed.beats(other, earlier)
        }
    }

    Alignment { score, positions } = @align_avoiding(text, usage.counts_in(at)) else continue
    placed = Placement {
      at,
      score: score - if at == 0 { 0 } else { other_text_penalty },
      positions,
    }

    if best is some(leader) and leader.score >= placed.score { continue }
    best = placed
  }

  best
}
