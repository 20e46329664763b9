// Says what a placement is, which is where one word of a search goes, and defines the terms in
// which claims describe one placement or several.

part of abbrev

// Where a word goes: `at` is the index of its text, and the score allows for which text that is.
data Placement { at: Size, score: Int, positions: List<Size> }

spec fn penalty_in(at: Int) -> Int {
  if at == 0 { 0 } else { other_text_penalty }
}

spec fn Placement.is_inside(self, texts: [Text]) -> Bool {
  @at < texts.size
    and rises(@positions)
    and every position in @positions { position < texts[@at].char_list().size }
}

// Whether the placement spells this word, in order, within one text, and has the score for that.
spec fn Query.is_spelled(self, texts: [Text], placed: Placement) -> Bool {
  opaque

  claim if result {
    placed.is_inside(texts) and placed.positions.size == @keys.size
  }

  placed.at < texts.size
    and spells(@keys, @case_rule.keys(texts[placed.at].char_list()), placed.positions)
    and placed.is_inside(texts)
    and placed.score
      == score_of(texts[placed.at].char_list(), placed.positions) - penalty_in(placed.at)
}

spec fn Search.are_spelled(self, texts: [Text], placements: [Placement]) -> Bool {
  placements.size == @words.size
    and every at, word in @words { word.is_spelled(texts, placements[at]) }
}

// Whether it scores more than the other, or ties and is in an earlier text or no later in the same.
spec fn Placement.is_preferred_to(self, other: Placement) -> Bool {
  if @score != other.score { return @score > other.score }
  if @at != other.at { @at < other.at } else { is_no_later(@positions, other.positions) }
}

// Whether it scores more than this alignment in the text at `at`, or ties and is no later.
spec fn Placement.beats(self, other: Alignment, at: Int) -> Bool {
  score = other.score - penalty_in(at)
  @score > score or (@score == score and @at <= at)
}

spec fn Placement.uses(self, at: Int, position: Size) -> Bool {
  @at == at and @positions.has(position)
}

spec fn is_used(placements: [Placement], at: Int, position: Size) -> Bool {
  any placement in placements { placement.uses(at, position) }
}

// How many of this word's characters the others use.
spec fn Placement.shared_count(self, others: [Placement]) -> Int {
  @positions.count(position => is_used(others, @at, position))
}

// Whether the word could go here without using any character that the others do.
spec fn Query.is_free(self, texts: [Text], others: [Placement], placed: Placement) -> Bool {
  @is_spelled(texts, placed)
    and every position in placed.positions { not is_used(others, placed.at, position) }
}

// Whether no two words share a character.
spec fn are_apart(placements: [Placement]) -> Bool {
  every word in 0..placements.size { is_alone(placements, word) }
}

// Whether no other word uses any of this one's characters.
spec fn is_alone(placements: [Placement], word: Int) -> Bool {
  every other, placed in placements {
    other == word
      or every position in placed.positions { not placements[word].uses(placed.at, position) }
  }
}

// The sum of the words' scores, less the penalty each time that one uses a character that an
// earlier one has.
spec fn total_of(placements: [Placement]) -> Int {
  claim result <= placements.sum(placement => placement.score)

  last = placements.last() else return 0
  earlier = placements[..placements.size - 1]
  total_of(earlier) + last.score - overlap_penalty * last.shared_count(earlier)
}
