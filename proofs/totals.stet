// Why an item's total is the same however its overlaps are counted: by the repeats in its
// highlights, word by word in the order typed, or with any one word left until last.

part of abbrev

proof fn any_word_can_come_last(placements: [Placement], word: Int) {
  require 0 <= word < placements.size, every placement in placements { rises(placement.positions) }
  decreases placements.size

  spec others = placements.without(word)
  claim total_of(placements)
    == total_of(others)
      + placements[word].score
      - overlap_penalty * placements[word].shared_count(others)

  last = placements.size - 1
  if word < last {
    spec earlier = placements[..last]
    spec rest = earlier.without(word)
    spec one = placements[word]
    spec other = placements[last]
    any_word_can_come_last(earlier, word)
    shares_more(other, earlier, rest, one)
    shares_more(one, others, rest, other)
    if one.at == other.at {
      common_count(one.positions, other.positions, position => not is_used(rest, one.at, position))
    }
  }
}

// Whether `all` uses just the characters that `rest` and `added` do.
spec fn is_union(all: [Placement], rest: [Placement], added: Placement) -> Bool {
  every at: Size {
    every position: Size {
      is_used(all, at, position) == (is_used(rest, at, position) or added.uses(at, position))
    }
  }
}

proof fn shares_more(placed: Placement, all: [Placement], rest: [Placement], added: Placement) {
  require is_union(all, rest, added)
  claim placed.shared_count(all)
    == placed.shared_count(rest) + newly_used(placed.positions, placed.at, rest, added)
}

// How many of these positions in the text at `at` are used by `added`, and not by the rest.
spec fn newly_used(positions: [Size], at: Int, rest: [Placement], added: Placement) -> Int {
  if added.at != at { return 0 }
  positions.count(position => added.positions.has(position) and not is_used(rest, at, position))
}

proof fn uses_more(
  positions: [Size],
  at: Size,
  all: [Placement],
  rest: [Placement],
  added: Placement,
) {
  require is_union(all, rest, added)
  decreases positions.size
  claim positions.count(position => is_used(all, at, position))
    == positions.count(position => is_used(rest, at, position))
      + newly_used(positions, at, rest, added)

  if positions.size > 0 {
    uses_more(positions[..positions.size - 1], at, all, rest, added)
  }
}

// What two lists have in common can be counted in either.
proof fn common_count(a: [Size], b: [Size], counts: fn(Size) -> Bool) {
  require rises(a), rises(b)
  claim a.count(position => b.has(position) and counts(position))
    == b.count(position => a.has(position) and counts(position))

  filtered_rises(a, position => b.has(position) and counts(position))

  // This rises too, and has the same members, so it's the same list.
  filtered_rises(b, position => a.has(position) and counts(position))
  same_members_sorted(
    a.filter(position => b.has(position) and counts(position)),
    b.filter(position => a.has(position) and counts(position)),
    (x, y) => x < y,
  )
}

proof fn filtered_rises(positions: [Size], keeps: fn(Size) -> Bool) {
  require rises(positions)
  decreases positions.size
  claim positions.filter(keeps).strictly_sorted((x, y) => x < y)

  if positions.size > 0 { filtered_rises(positions[..positions.size - 1], keeps) }
}

proof fn combining_gives_the_total(found: SearchAlignment, placements: [Placement]) {
  require found.combines(placements)
  require every placement in placements {
    placement.at < found.positions.size and rises(placement.positions)
  }

  claim found.score == total_of(placements)

  repeats_are_overlaps(found.positions, placements)
  prove every at, used in found.positions {
    used.count(position => is_used(placements, at, position)) == used.size
  }

  prove used_count(found.positions, placements) == found.positions.sum(used => used.size)
}

// How many of these highlights the words use.
spec fn used_count(highlights: [List<Size>], placements: [Placement]) -> Int {
  range_list(0, highlights.size)
    .sum(at => highlights[at].count(position => is_used(placements, at, position)))
}

proof fn repeats_are_overlaps(highlights: [List<Size>], placements: [Placement]) {
  require every used in highlights { rises(used) }
  require every placement in placements {
    placement.at < highlights.size
      and rises(placement.positions)
      and every position in placement.positions { highlights[placement.at].has(position) }
  }

  decreases placements.size

  spec uses = placements.sum(placement => placement.positions.size)
  claim total_of(placements)
    == placements.sum(placement => placement.score)
      - overlap_penalty * (uses - used_count(highlights, placements))

  if placements.last() is some(last) {
    spec earlier = placements[..placements.size - 1]
    repeats_are_overlaps(highlights, earlier)
    one_more_word(highlights, placements, earlier, last)
  }
}

proof fn one_more_word(
  highlights: [List<Size>],
  all: [Placement],
  rest: [Placement],
  added: Placement,
) {
  require is_union(all, rest, added), added.at < highlights.size
  require rises(added.positions), rises(highlights[added.at])
  require every position in added.positions { highlights[added.at].has(position) }
  claim used_count(highlights, all)
    == used_count(highlights, rest) + added.positions.size - added.shared_count(rest)

  spec used = highlights[added.at]
  uses_more(used, added.at, all, rest, added)
  common_count(used, added.positions, position => not is_used(rest, added.at, position))
  sum_differs_at(
    range_list(0, highlights.size),
    added.at,
    at => highlights[at].count(position => is_used(all, at, position)),
    at => highlights[at].count(position => is_used(rest, at, position)),
  )
}
