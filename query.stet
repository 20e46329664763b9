// Finds items by one abbreviation, whose characters have to be in each item's one text, in order.

part of abbrev

// What someone has typed, ready to be tried on any number of texts.
pub type Query { keys: List<MatchKey>, case_rule: CaseRule }
  claim not @keys.has(no_key)

pub fn Query.new(typed: Str, take case_rule: CaseRule = :ignore_ascii) -> Query {
  claim result.keys == case_rule.keys(typed.char_list()) and identical(result.case_rule, case_rule)

  Query { keys: case_rule.keys(typed.char_list()), case_rule }
}

// Whether the text has the query's characters in order. It reads the text once, and doesn't
// allocate.
pub fn Query.matches(self, text: Str) -> Bool {
  spec keys = @case_rule.keys(text.char_list())
  claim result == fits(@keys, keys, 0, 0)

  // It folds no more characters than the text has, and none for an empty query.
  claim CaseRule.key.calls.size <= if @keys.is_empty() { 0 } else { keys.size }

  if @keys.is_empty() { return true }

  // The default rule gets its own copy of the scan, which needn't ask at each character which rule
  // it has. slow/speed.sh checks what that saves.
  if @case_rule is :ignore_ascii { @scan(text, :ignore_ascii) } else { @scan(text, @case_rule) }
}

inline fn Query.scan(self, text: Str, case_rule: CaseRule) -> Bool {
  require not @keys.is_empty()
  spec keys = case_rule.keys(text.char_list())
  claim result == fits(@keys, keys, 0, 0)
  claim CaseRule.key.calls.size <= keys.size

  var found = 0
  spec var at = 0
  for character in text.chars {
    invariant 0 <= found < @keys.size
      and 0 <= at <= keys.size
      and _rest.chars.remaining() == text.char_list()[at..]
    invariant fits(@keys, keys, found, at) == fits(@keys, keys, 0, 0)

    proof alignment.next_letter_fits(@keys, keys, found, at)
    spec at += 1
    if case_rule.key(character) == @keys[found] {
      found += 1
      if found == @keys.size { return true }
    }
  }

  false
}

// Returns the highest-scoring way to spell the query with the text's characters, or none if the
// text doesn't match. A match takes time and memory in proportion to its length times the query's.
// It's inline so that `rank` rejects a text just as fast in a program that also has searches.
pub inline fn Query.align(self, text: Str) -> Alignment? {
  spec keys = @case_rule.keys(text.char_list())

  claim (result is not none) == @matches(text)
  claim (result is not none) == fits(@keys, keys, 0, 0)
  claim if result is some(best) {
    spells(@keys, keys, best.positions) and best.score == score_of(text.char_list(), best.positions)
  }

  claim if @keys.is_empty() { result is some(best) and best.score == 0 }

  // The positions are inside the text, as `spans` requires.
  claim if result is some(best) {
    every position in best.positions { position < text.char_count() }
  }

  claim every other: List<Size> {
    if spells(@keys, keys, other) {
      result is some(best) and score_of(text.char_list(), other) <= best.score
    }
  }

  // Of the alignments that score best, it's the earliest.
  claim every other: List<Size> {
    if spells(@keys, keys, other)
        and result is some(best)
        and score_of(text.char_list(), other) == best.score {
      is_no_later(best.positions, other)
    }
  }

  // Beyond the scan in `matches`, a text is only folded and scored if there's something to
  // highlight.
  claim if result is none or @keys.is_empty() {
    CaseRule.keys never called and Candidate.best never called
  }

  @align_avoiding(text, [])
}

// As `align`, but it keeps off each character that has a count above 0. Those still make gaps and
// decide where words start.
inline fn Query.align_avoiding(self, text: Str, counts: [Int]) -> Alignment? {
  proved require counts.size <= text.char_list().size

  spec all_keys = @case_rule.keys(text.char_list())
  claim if counts.is_empty() { (result is not none) == @matches(text) }
  claim if result is some(best) {
    spells(@keys, all_keys, best.positions)
      and are_unused(best.positions, counts)
      and best.score == score_of(text.char_list(), best.positions)
  }

  // This leaves room to take a penalty off a score.
  claim if result is some(best) {
    best.score >= -(scoring.gap_penalty + scoring.skip_penalty) * text.char_list().size
  }

  claim every other: List<Size> {
    if spells(@keys, all_keys, other) and are_unused(other, counts) {
      result is some(best)
        and score_of(text.char_list(), other) <= best.score
        and if score_of(text.char_list(), other) == best.score {
          is_no_later(best.positions, other)
        }
    }
  }

  prove every other: List<Size> {
    if spells(@keys, all_keys, other) { fits(@keys, all_keys, 0, 0) }
  } by {
    alignment.rest_fits(@keys, all_keys, other, 0)
  }

  if not @matches(text) { return none }
  if @keys.is_empty() { return Alignment { score: 0, positions: [] } }
  characters = text.char_list()
  var keys = @case_rule.keys(characters)
  for position, count in counts {
    if count > 0 { keys[position] = no_key }
  }

  Candidate { query: @keys, keys, text: characters }.best()
}

spec fn are_unused(positions: [Size], counts: [Int]) -> Bool {
  every position in positions { position >= counts.size or counts[position] <= 0 }
}

// An item that matched. It's borrowed from the caller's list, where it's at `index`. The positions
// count the characters of its text from 0, and not the bytes.
pub data Match<Item> { item: read Item, index: Size, score: Int, positions: List<Size> }

Match<Item> is Ranked {
  Listed = Item
  fn points(self) -> i128 { @score }
  spec fn item_index(self) -> Int { @index }
  spec fn is_in(self, items: [Item]) -> Bool {
    @index < items.size and identical(@item, items[@index])
  }
}

spec fn Match.standing(self, text: Str) -> Standing {
  Standing { score: @score, length: text.char_count(), index: @index }
}

// Returns the items that match, best first, and those that tie go by the tie rule. An empty query
// returns them all as given, whatever that rule. `text_of` is called once for each item, and
// mustn't fail.
pub fn Query.rank<Item>(
  self,
  items: [Item],
  text_of: fn(Item) -> Text,
  tie_rule: TieRule = :as_given,
) -> List<Match<Item>> {
  from items

  // Each result is one of the items, with its best alignment.
  claim every found in result { found.is_in(items) }
  claim every found in result { @is_match_in(items, text_of, found) }

  claim every found in result {
    every position in found.positions { position < text_of(found.item).char_count() }
  }

  // No item that matches is left out.
  claim every index, item in items {
    if @matches(text_of(item)) {
      any found in result { found.index == index }
    }
  }

  claim every later in 0..result.size {
    every earlier in 0..later {
      one = result[earlier].standing(text_of(items[result[earlier].index]))
      other = result[later].standing(text_of(items[result[later].index]))
      one.goes_before(other, tie_rule, not @keys.is_empty())
    }
  }

  claim if @keys.is_empty() {
    result.size == items.size
      and every place, found in result { found.index == place and found.score == 0 }
  }

  in_ranked_order(items, tie_rule, not @keys.is_empty(), (index, item, counts_length) => {
    text = text_of(item)
    Alignment { score, positions } = try @align(text)
    length = if counts_length { text.char_count() } else { 0 }
    Measured { found: Match { item, index, score, positions }, length }
  })
}

spec fn Query.is_match_in<Item>(
  self,
  items: [Item],
  text_of: fn(Item) -> Text,
  found: Match<Item>,
) -> Bool {
  found.is_in(items)
    and @align(text_of(items[found.index])) is some(best)
    and best.score == found.score
    and best.positions == found.positions
}
