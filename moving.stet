// Gives each word of a search one turn to move off the characters that other words use.

part of abbrev

// Returns where the words are after their turns, given where each was placed on its own.
fn Search.after_turns(self, texts: [Text], first: [Placement]) -> List<Placement> {
  proved require @are_spelled(texts, first)
  claim @are_spelled(texts, result)

  // Each word has one turn, when the words that move before it have had theirs.
  claim every word, query in @words {
    query.had_turn(texts, @others_at_turn(word, first, result), first[word], result[word])
  }

  // Moving never lowers the total.
  claim total_of(result) >= total_of(first)

  // If the words share no character, none moves.
  claim if are_apart(first) { result == first }

  // A word that moves ends up on characters that no other word uses.
  claim every word, placed in result {
    if placed != first[word] { is_alone(result, word) }
  }

  var usage = Usage(texts, first), placements = copy first
  for done, word in @turns {
    invariant @are_spelled(texts, placements) and usage.tallies(texts, placements)
    invariant every turn in done..@turns.size { placements[@turns[turn]] == first[@turns[turn]] }
    invariant every turn in 0..done {
      each = @turns[turn]
      @words[each].had_turn(
        texts,
        @others_at_turn(each, first, placements),
        first[each],
        placements[each],
      )
    }

    // No turn so far has lowered the total.
    invariant total_of(placements) >= total_of(first)

    // If no character was shared, no word has moved.
    invariant if are_apart(first) { placements == first }

    // No word has moved onto one that moved before it.
    invariant every each, placed in placements {
      if placed != first[each] { is_alone(placements, each) }
    }

    spec before = placements
    @words[word].take_turn(texts, word, edit placements, edit usage)
    proof turn_harms_no_word(@words[word], texts, before, word, placements)
    prove @others_at_turn(word, first, placements) == before.without(word) by {
      prove every other in 0..@words.size {
        before[other]
          == if moves_before(@words, other, word) { placements[other] } else { first[other] }
      }
    }

    prove every turn in 0..done {
      @others_at_turn(@turns[turn], first, placements)
        == @others_at_turn(@turns[turn], first, before)
    } by {
      later_move_is_unseen(self, @turns[turn], word, first, before, placements)
    }
  }

  placements
}

// Where the other words are at this word's turn, given where all of them are at first and at last.
spec fn Search.others_at_turn(
  self,
  word: Int,
  first: [Placement],
  last: [Placement],
) -> [Placement] {
  opaque

  require 0 <= word < first.size == last.size
  claim result.size == first.size - 1

  range_list(0, first.size)
    .map(other => if moves_before(@words, other, word) { last[other] } else { first[other] })
    .without(word)
}

spec fn are_apart(placements: [Placement]) -> Bool {
  every word in 0..placements.size { is_alone(placements, word) }
}

// Whether no other word uses any of this one's characters.
spec fn is_alone(placements: [Placement], word: Int) -> Bool {
  every other, placed in placements {
    other == word
      or every position in placed.positions { not placements[word].uses(placed.at, position) }
  }
}

// Gives this word its turn. Its placement is the one at `word`.
fn Query.take_turn(
  self,
  texts: [Text],
  word: Size,
  edit placements: [Placement],
  edit usage: Usage,
) {
  proved require word < placements.size and @is_spelled(texts, placements[word])
  proved require usage.tallies(texts, placements)
  proved require every placement in placements { rises(placement.positions) }

  spec others = old placements.without(word)
  claim placements == (old placements).with_item_at(word, placements[word])
  claim @is_spelled(texts, placements[word]) and usage.tallies(texts, placements)
  claim @had_turn(texts, others, old placements[word], placements[word])

  usage.add(placements[word], -1)
  if @better_place(texts, placements[word], usage, proof_only(others)) is some(better) {
    placements[word] = better
  }

  usage.add(placements[word], 1)
}

// Returns where this word moves to, or none if it stays. `usage` is what the other words use.
fn Query.better_place(
  self,
  texts: [Text],
  placed: Placement,
  usage: Usage,
  others: ProofOnly<List<Placement>>,
) -> Placement? {
  proved require usage.tallies(texts, others) and @is_spelled(texts, placed)
  claim @had_turn(texts, others, placed, result else placed)

  shared_count = placed.positions.count(position => usage.counts[placed.at][position] > 0)
  prove shared_count == placed.shared_count(others)
  if shared_count == 0 { return none }

  prove every free: Placement {
    if @is_free(texts, others, free) { total_of(others + [free]) == total_of(others) + free.score }
  }

  best = @place(texts, usage)
  prove if best is some(found) { @is_free(texts, others, found) }
  prove every free: Placement {
    if @is_free(texts, others, free) { best is some(found) and found.is_preferred_to(free) }
  } by {
    prove are_unused(free.positions, usage.counts[free.at])
  }

  free = try best
  if free.score > i128(placed.score) - overlap_penalty * shared_count { free } else { none }
}

// As `align`, but with just the characters whose count is 0. The others still make gaps and decide
// where words start.
fn Query.align_unused(self, text: Str, counts: [Int]) -> Alignment? {
  proved require not @keys.is_empty() and counts.size == text.char_list().size

  spec all_keys = @case_rule.keys(text.char_list())
  claim if result is some(best) {
    spells(@keys, all_keys, best.positions)
      and are_unused(best.positions, counts)
      and best.score == score_of(text.char_list(), best.positions)
  }

  // This leaves room to take a penalty off a score.
  claim if result is some(best) {
    best.score >= -(scoring.gap_penalty + scoring.skip_penalty) * counts.size
  }

  claim every other: List<Size> {
    if spells(@keys, all_keys, other) and are_unused(other, counts) {
      result is some(best)
        and score_of(text.char_list(), other) <= best.score
        and if score_of(text.char_list(), other) == best.score {
          is_no_later(best.positions, other)
        }
    }
  }

  prove every other: List<Size> {
    if spells(@keys, all_keys, other) { fits(@keys, all_keys, 0, 0) }
  } by {
    alignment.rest_fits(@keys, all_keys, other, 0)
  }

  if not @matches(text) { return none }
  characters = text.char_list()
  var keys = @case_rule.keys(characters)
  for position, count in counts {
    if count > 0 { keys[position] = no_key }
  }

  Candidate { query: @keys, keys, text: characters }.best()
}

spec fn are_unused(positions: [Size], counts: [Int]) -> Bool {
  every position in positions { position < counts.size and counts[position] <= 0 }
}

// How many words use each character of each text. With this, a turn needn't look at the other
// words, so it takes no longer however many there are.
type Usage { counts: List<List<Int>> }

fn Usage.new(texts: [Text], placements: [Placement]) -> Usage {
  proved require every placement in placements { placement.is_inside(texts) }
  claim result.tallies(texts, placements)

  var usage = Usage { counts: texts.map(text => List.filled(text.char_count(), 0)) }
  for done, placement in placements {
    invariant usage.tallies(texts, placements[..done])

    usage.add(placement, 1)
  }

  usage
}

type CountChange = Int where -1 <= it <= 1

fn Usage.add(edit self, placement: Placement, change: CountChange) {
  proved require placement.at < @counts.size and rises(placement.positions)
  proved require every position in placement.positions {
    position < @counts[placement.at].size and 0 <= @counts[placement.at][position] <= 1 << 56
  }

  claim @counts.size == old @counts.size and every at, counts in @counts {
    counts.size == old @counts[at].size and every position, count in counts {
      count == old @counts[at][position] + if placement.uses(at, position) { change } else { 0 }
    }
  }

  for done, position in placement.positions {
    invariant @counts.size == old @counts.size and every at, counts in @counts {
      counts.size == old @counts[at].size and every each, count in counts {
        count
          == old @counts[at][each]
            + if at == placement.at and placement.positions[..done].has(each) { change } else { 0 }
      }
    }

    @counts[placement.at][position] += change
  }
}

spec fn Usage.covers(self, texts: [Text]) -> Bool {
  @counts.size == texts.size
    and every at, text in texts { @counts[at].size == text.char_list().size }
}

spec fn Usage.tallies(self, texts: [Text], placements: [Placement]) -> Bool {
  @covers(texts) and every at, counts in @counts {
    every position, count in counts {
      count == placements.count(placement => placement.uses(at, position))
    }
  }
}

spec fn Placement.is_inside(self, texts: [Text]) -> Bool {
  @at < texts.size
    and rises(@positions)
    and every position in @positions { position < texts[@at].char_list().size }
}

// Whether the placement spells this word, in order, within one text, and has the score for that.
spec fn Query.is_spelled(self, texts: [Text], placed: Placement) -> Bool {
  opaque

  claim if result {
    placed.is_inside(texts) and placed.positions.size == @keys.size
  }

  placed.at < texts.size
    and spells(@keys, @case_rule.keys(texts[placed.at].char_list()), placed.positions)
    and placed.is_inside(texts)
    and placed.score
      == score_of(texts[placed.at].char_list(), placed.positions) - penalty_in(placed.at)
}

spec fn Search.are_spelled(self, texts: [Text], placements: [Placement]) -> Bool {
  placements.size == @words.size
    and every at, word in @words { word.is_spelled(texts, placements[at]) }
}

// Whether the word could go here without using any character that the others do.
spec fn Query.is_free(self, texts: [Text], others: [Placement], placed: Placement) -> Bool {
  @is_spelled(texts, placed)
    and every position in placed.positions { not is_used(others, placed.at, position) }
}

// Whether it scores more than the other, or ties and is in an earlier text or no later in the same.
spec fn Placement.is_preferred_to(self, other: Placement) -> Bool {
  if @score != other.score { return @score > other.score }
  if @at != other.at { @at < other.at } else { is_no_later(@positions, other.positions) }
}

// Whether a turn takes this word from `before` to `after`, while the other words are at `others`.
// It moves to its best free place exactly when it shares a character and that raises the total.
spec fn Query.had_turn(
  self,
  texts: [Text],
  others: [Placement],
  before: Placement,
  after: Placement,
) -> Bool {
  opaque

  total = total_of(others + [before])
  if after == before {
    before.shared_count(others) == 0 or every free: Placement {
      if @is_free(texts, others, free) { total_of(others + [free]) <= total }
    }
  } else {
    before.shared_count(others) > 0
      and total_of(others + [after]) > total
      and @is_free(texts, others, after)
      and every free: Placement {
        if @is_free(texts, others, free) { after.is_preferred_to(free) }
      }
  }
}
