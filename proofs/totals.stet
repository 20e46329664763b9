// The lemmas about an item's total, in three groups:
// - It's the same however its overlaps are counted: by the repeats in its highlights, word by word
//   in the order typed, or with any one word left until last.
// - What it is when no words overlap, which begins at `one_placement_is_kept`.
// - How high it can be, which begins at `full_marks`.

part of abbrev

proof fn any_word_can_come_last(placements: [Placement], word: Int) {
  require 0 <= word < placements.size, every placement in placements { rises(placement.positions) }
  decreases placements.size

  spec others = placements.without(word)
  claim total_of(placements)
    == total_of(others)
      + placements[word].score
      - overlap_penalty * placements[word].shared_count(others)

  last = placements.size - 1
  if word < last {
    spec earlier = placements[..last]
    spec rest = earlier.without(word)
    spec one = placements[word]
    spec other = placements[last]
    any_word_can_come_last(earlier, word)
    shares_more(other, earlier, rest, one)
    shares_more(one, others, rest, other)
    if one.at == other.at {
      common_count(one.positions, other.positions, position => not is_used(rest, one.at, position))
    }
  }
}

// Whether `all` uses just the characters that `rest` and `added` do.
spec fn is_union(all: [Placement], rest: [Placement], added: Placement) -> Bool {
  every at: Size {
    every position: Size {
      is_used(all, at, position) == (is_used(rest, at, position) or added.uses(at, position))
    }
  }
}

proof fn shares_more(placed: Placement, all: [Placement], rest: [Placement], added: Placement) {
  require is_union(all, rest, added)
  claim placed.shared_count(all)
    == placed.shared_count(rest) + newly_used(placed.positions, placed.at, rest, added)
}

// How many of these positions in the text at `at` are used by `added`, and not by the rest.
spec fn newly_used(positions: [Size], at: Int, rest: [Placement], added: Placement) -> Int {
  if added.at != at { return 0 }
  positions.count(position => added.positions.has(position) and not is_used(rest, at, position))
}

proof fn uses_more(
  positions: [Size],
  at: Size,
  all: [Placement],
  rest: [Placement],
  added: Placement,
) {
  require is_union(all, rest, added)
  decreases positions.size
  claim positions.count(position => is_used(all, at, position))
    == positions.count(position => is_used(rest, at, position))
      + newly_used(positions, at, rest, added)

  if positions.size > 0 {
    uses_more(positions[..positions.size - 1], at, all, rest, added)
  }
}

// What two lists have in common can be counted in either.
proof fn common_count(a: [Size], b: [Size], counts: fn(Size) -> Bool) {
  require rises(a), rises(b)
  claim a.count(position => b.has(position) and counts(position))
    == b.count(position => a.has(position) and counts(position))

  filtered_rises(a, position => b.has(position) and counts(position))

  // This rises too, and has the same members, so it's the same list.
  filtered_rises(b, position => a.has(position) and counts(position))
  same_members_sorted(
    a.filter(position => b.has(position) and counts(position)),
    b.filter(position => a.has(position) and counts(position)),
    (x, y) => x < y,
  )
}

proof fn filtered_rises(positions: [Size], keeps: fn(Size) -> Bool) {
  require rises(positions)
  decreases positions.size
  claim positions.filter(keeps).strictly_sorted((x, y) => x < y)

  if positions.size > 0 { filtered_rises(positions[..positions.size - 1], keeps) }
}

proof fn combining_gives_the_total(found: SearchAlignment, placements: [Placement]) {
  require found.combines(placements)
  require every placement in placements {
    placement.at < found.positions.size and rises(placement.positions)
  }

  claim found.score == total_of(placements)

  repeats_are_overlaps(found.positions, placements)
  prove every at, used in found.positions {
    used.count(position => is_used(placements, at, position)) == used.size
  }

  prove used_count(found.positions, placements) == found.positions.sum(used => used.size)
}

// How many of these highlights the words use.
spec fn used_count(highlights: [List<Size>], placements: [Placement]) -> Int {
  range_list(0, highlights.size)
    .sum(at => highlights[at].count(position => is_used(placements, at, position)))
}

proof fn repeats_are_overlaps(highlights: [List<Size>], placements: [Placement]) {
  require every used in highlights { rises(used) }
  require every placement in placements {
    placement.at < highlights.size
      and rises(placement.positions)
      and every position in placement.positions { highlights[placement.at].has(position) }
  }

  decreases placements.size

  spec uses = placements.sum(placement => placement.positions.size)
  claim total_of(placements)
    == placements.sum(placement => placement.score)
      - overlap_penalty * (uses - used_count(highlights, placements))

  if placements.last() is some(last) {
    spec earlier = placements[..placements.size - 1]
    repeats_are_overlaps(highlights, earlier)
    one_more_word(highlights, placements, earlier, last)
  }
}

proof fn one_more_word(
  highlights: [List<Size>],
  all: [Placement],
  rest: [Placement],
  added: Placement,
) {
  require is_union(all, rest, added), added.at < highlights.size
  require rises(added.positions), rises(highlights[added.at])
  require every position in added.positions { highlights[added.at].has(position) }
  claim used_count(highlights, all)
    == used_count(highlights, rest) + added.positions.size - added.shared_count(rest)

  spec used = highlights[added.at]
  uses_more(used, added.at, all, rest, added)
  common_count(used, added.positions, position => not is_used(rest, added.at, position))
  sum_differs_at(
    range_list(0, highlights.size),
    added.at,
    at => highlights[at].count(position => is_used(all, at, position)),
    at => highlights[at].count(position => is_used(rest, at, position)),
  )
}

// One word alone has no overlaps.
proof fn one_placement_is_kept(found: SearchAlignment, placement: Placement) {
  require found.combines([placement]), placement.at < found.positions.size
  require rises(placement.positions)
  claim found.score == placement.score and found.positions[placement.at] == placement.positions

  spec used = found.positions[placement.at]
  same_members_sorted(used, placement.positions, (a, b) => a < b)
}

proof fn alone_shares_nothing(placements: [Placement], word: Int) {
  require 0 <= word < placements.size
  claim is_alone(placements, word) == (placements[word].shared_count(placements.without(word)) == 0)
}

// Words that lose nothing to overlaps have none.
proof fn no_penalty_means_apart(placements: [Placement]) {
  require every placement in placements { rises(placement.positions) }
  claim if total_of(placements) >= placements.sum(placement => placement.score) {
    are_apart(placements)
  }

  prove every word in 0..placements.size {
    if total_of(placements) >= placements.sum(placement => placement.score) {
      is_alone(placements, word)
    }
  } by {
    // A word that shared a character would take the total below that sum.
    any_word_can_come_last(placements, word)
    alone_shares_nothing(placements, word)
  }
}

// The most that a word or a phrase of this size can score.
spec fn full_marks(size: Int) -> Int { size * scoring.run_bonus + scoring.whole_text_bonus }

// This holds wherever the words are, so it doesn't depend on how they move.
proof fn words_earn_less(
  search: Search,
  words: [[Char]],
  case_rule: CaseRule,
  texts: [Text],
  placements: [Placement],
) {
  require search.falls_short_of(texts, words, case_rule)
  require search.are_spelled(texts, placements)
  claim total_of(placements) < full_marks(joined(words).size)

  // At best, each word is one of the other texts.
  prove every at, placement in placements { placement.score <= full_marks(words[at].size) } by {
    // The same bound as for the phrase.
    placed_earns_at_most_full_marks(search.words[at], texts, placement)
  }

  placed_earns_at_most_full_marks(search.words[0], texts, placements[0])
  a_space_earns_more_than_a_whole_word(placements, words)
}

proof fn placed_earns_at_most_full_marks(word: Query, texts: [Text], placed: Placement) {
  require word.is_spelled(texts, placed)
  claim placed.score <= full_marks(word.keys.size)
  claim if texts[0].char_list().size > word.keys.size { placed.score < full_marks(word.keys.size) }
}

// Each word may be a whole text, but a phrase earns more than that for each of its spaces.
proof fn a_space_earns_more_than_a_whole_word(placements: [Placement], words: [[Char]]) {
  require placements.size == words.size > 0
  require every at, placement in placements { placement.score <= full_marks(words[at].size) }
  decreases words.size
  claim placements.sum(placement => placement.score)
    <= full_marks(joined(words).size) - (words.size - 1)

  last = words.size - 1
  if last > 0 {
    a_space_earns_more_than_a_whole_word(placements[..last], words[..last])
  }
}
