// Gives each word of a search one turn to move off the characters that other words use.

part of abbrev

// Returns where the words are after their turns, given where each was placed on its own.
fn Search.after_turns(self, texts: [Text], first: [Placement]) -> List<Placement> {
  proved require @are_spelled(texts, first)
  claim @are_spelled(texts, result)

  // Each word has one turn, when the words that move before it have had theirs.
  claim every word, query in @words {
    query.had_turn(texts, @others_at_turn(word, first, result), first[word], result[word])
  }

  // Moving never lowers the total.
  claim total_of(result) >= total_of(first)

  // If the words share no character, none moves.
  claim if are_apart(first) { result == first }

  // A word that moves ends up on characters that no other word uses.
  claim every word, placed in result {
    if placed != first[word] { is_alone(result, word) }
  }

  var usage = Usage(texts, first), placements = copy first
  for done, word in @turns {
    invariant @are_spelled(texts, placements) and usage.tallies(texts, placements)
    invariant every turn in done..@turns.size { placements[@turns[turn]] == first[@turns[turn]] }
    invariant every turn in 0..done {
      each = @turns[turn]
      @words[each].had_turn(
        texts,
        @others_at_turn(each, first, placements),
        first[each],
        placements[each],
      )
    }

    // No turn so far has lowered the total.
    invariant total_of(placements) >= total_of(first)

    // If no character was shared, no word has moved.
    invariant if are_apart(first) { placements == first }

    // No word has moved onto one that moved before it.
    invariant every each, placed in placements {
      if placed != first[each] { is_alone(placements, each) }
    }

    spec before = placements
    @words[word].take_turn(texts, word, edit placements, edit usage)
    proof turn_harms_no_word(@words[word], texts, before, word, placements)
    prove @others_at_turn(word, first, placements) == before.without(word) by {
      prove every other in 0..@words.size {
        before[other]
          == if moves_before(@words, other, word) { placements[other] } else { first[other] }
      }
    }

    prove every turn in 0..done {
      @others_at_turn(@turns[turn], first, placements)
        == @others_at_turn(@turns[turn], first, before)
    } by {
      later_move_is_unseen(self, @turns[turn], word, first, before, placements)
    }
  }

  placements
}

// Where the other words are at this word's turn, given where all of them are at first and at last.
spec fn Search.others_at_turn(
  self,
  word: Int,
  first: [Placement],
  last: [Placement],
) -> [Placement] {
  opaque

  require 0 <= word < first.size == last.size
  claim result.size == first.size - 1

  range_list(0, first.size)
    .map(other => if moves_before(@words, other, word) { last[other] } else { first[other] })
    .without(word)
}

// Gives this word its turn. Its placement is the one at `word`.
fn Query.take_turn(
  self,
  texts: [Text],
  word: Size,
  edit placements: [Placement],
  edit usage: Usage,
) {
  proved require word < placements.size and @is_spelled(texts, placements[word])
  proved require usage.tallies(texts, placements)
  proved require every placement in placements { rises(placement.positions) }

  spec others = old placements.without(word)
  claim placements == (old placements).with_item_at(word, placements[word])
  claim @is_spelled(texts, placements[word]) and usage.tallies(texts, placements)
  claim @had_turn(texts, others, old placements[word], placements[word])

  usage.add(placements[word], -1)
  if @better_place(texts, placements[word], usage, proof_only(others)) is some(better) {
    placements[word] = better
  }

  usage.add(placements[word], 1)
}

// Returns where this word moves to, or none if it stays. `usage` is what the other words use.
fn Query.better_place(
  self,
  texts: [Text],
  placed: Placement,
  usage: Usage,
  others: ProofOnly<List<Placement>>,
) -> Placement? {
  proved require usage.tallies(texts, others) and @is_spelled(texts, placed)
  claim @had_turn(texts, others, placed, result else placed)

  shared_count = placed.positions.count(position => usage.counts[placed.at][position] > 0)
  prove shared_count == placed.shared_count(others)
  if shared_count == 0 { return none }

  prove every free: Placement {
    if @is_free(texts, others, free) { total_of(others + [free]) == total_of(others) + free.score }
  }

  best = @place_avoiding(texts, usage)
  prove if best is some(found) { @is_free(texts, others, found) }
  prove every free: Placement {
    if @is_free(texts, others, free) { best is some(found) and found.is_preferred_to(free) }
  } by {
    prove are_unused(free.positions, usage.counts[free.at])
  }

  free = try best
  if free.score > i128(placed.score) - overlap_penalty * shared_count { free } else { none }
}

// Whether a turn takes this word from `before` to `after`, while the other words are at `others`.
// It moves to its best free place exactly when it shares a character and that raises the total.
spec fn Query.had_turn(
  self,
  texts: [Text],
  others: [Placement],
  before: Placement,
  after: Placement,
) -> Bool {
  opaque

  total = total_of(others + [before])
  if after == before {
    before.shared_count(others) == 0 or every free: Placement {
      if @is_free(texts, others, free) { total_of(others + [free]) <= total }
    }
  } else {
    before.shared_count(others) > 0
      and total_of(others + [after]) > total
      and @is_free(texts, others, after)
      and every free: Placement {
        if @is_free(texts, others, free) { after.is_preferred_to(free) }
      }
  }
}
