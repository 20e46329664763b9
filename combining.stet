// Turns the placements of a search's words into the item's score and highlights.

part of abbrev

// Adds up the words' scores, and merges their highlights.
fn combined(placements: [Placement], texts: [Text]) -> SearchAlignment {
  proved require every placement in placements { placement.at < texts.size }
  claim result.positions.size == texts.size and result.combines(placements)
  claim if every placement in placements { placement.is_inside(texts) } {
    every at, used in result.positions {
      every position in used { position < texts[at].char_count() }
    }
  }

  claim if every placement in placements { rises(placement.positions) } {
    result.score == total_of(placements)
  } by {
    combining_gives_the_total(result, placements)
  }

  claim if placements.size == 1 and rises(placements[0].positions) {
    result.score == placements[0].score
      and result.positions[placements[0].at] == placements[0].positions
  } by {
    one_placement_is_kept(result, placements[0])
  }

  var score: i128 = 0, positions = List.filled(texts.size, List<Size>())
  for done, placement in placements {
    // The lists have an entry for each use of a character.
    invariant positions.size == texts.size
      and positions.sum(used => used.size) == placements[..done].sum(each => each.positions.size)

    // The package's own proof can do without this, but a user's `claim never panics` can't.
    invariant every at, used in positions { has_just(used, at, placements[..done]) }

    score += placement.score
    positions[placement.at].extend(placement.positions)
  }

  // A word never uses a character twice, so each repeat is an overlap.
  spec total = score
  spec uses = positions.sum(used => used.size)
  for done, edit used in positions {
    // Entries are only ever removed.
    invariant positions.size == texts.size and positions.sum(each => each.size) <= uses

    // Each one that has gone has cost the penalty.
    invariant score == total - overlap_penalty * (uses - positions.sum(each => each.size))
    invariant every at, each in positions { has_just(each, at, placements) }
    invariant every at in 0..done { rises(positions[at]) }

    use_count = used.size
    used.sort()
    used.dedup()
    score -= overlap_penalty * (use_count - used.size)
  }

  SearchAlignment { score, positions }
}

// Whether any of the words share a character, which leaves fewer highlights than they have
// characters.
fn SearchAlignment.has_overlaps(self, placements: [Placement]) -> Bool {
  proved require @combines(placements) and @score == total_of(placements)
  proved require every placement in placements { rises(placement.positions) }
  claim if not result { are_apart(placements) }

  proof no_penalty_means_apart(placements)
  @positions.sum(used => i128(used.size))
    < placements.sum(placement => i128(placement.positions.size))
}

// Whether just these words' characters are highlighted, and the score is the sum of theirs, less
// the penalty for each use of a character after the first.
spec fn SearchAlignment.combines(self, placements: [Placement]) -> Bool {
  uses = placements.sum(placement => placement.positions.size)
  overlaps = uses - @positions.sum(used => used.size)
  overlaps >= 0
    and @score == placements.sum(placement => placement.score) - overlap_penalty * overlaps
    and every at, used in @positions { rises(used) and has_just(used, at, placements) }
}

// Whether these are the positions that the words use in one text.
spec fn has_just(used: [Size], at: Int, placements: [Placement]) -> Bool {
  every position: Size { used.has(position) == is_used(placements, at, position) }
}
