// Ranks items against a typed abbreviation, and says which characters to highlight.

pub module

// A picker runs this on every keystroke. alignment.stet and words.stet repeat the first line, since
// `stet add` otherwise tells a user that one of the guards is unproved.
must not panic
must terminate

import unicode
import ./alignment { Candidate }
import ./scoring { MatchKey, fits, is_no_later, no_key, score_of, spells }
import ./scoring { other_text_penalty, overlap_penalty }

part search, moving, proofs/abbrev, proofs/moving, proofs/search, proofs/totals

// A score, where higher is better, and the positions of the characters to highlight.
pub type Alignment = alignment.Alignment

// Says which characters count as the same.
pub type CaseRule =
  | exact                   // A character matches only itself.
  | ignore_ascii            // A to Z also match a to z.
  | fold(fn(Char) -> Char)  // Two characters match if this function gives both the same result.

spec fn CaseRule.equates(self, a: Char, b: Char) -> Bool {
  match self {
    :exact => a == b
    :ignore_ascii => a == b or is_capital_of(a, b) or is_capital_of(b, a)
    :fold(fold) => fold(a) == fold(b)
  }
}

spec fn is_capital_of(capital: Char, small: Char) -> Bool {
  capital is 'A'..='Z' and Int(small) - Int('a') == Int(capital) - Int('A')
}

// Two characters match if they have the same key.
fn CaseRule.key(self, character: Char) -> MatchKey {
  folded = match self {
    :exact => character
    :ignore_ascii => character.lower_ascii()
    :fold(fold) => fold(character)
  }

  u32(Int(folded))
}

fn CaseRule.keys(self, characters: [Char]) -> List<MatchKey> {
  claim result.size == characters.size
  claim every position, key in result { key == @key(characters[position]) }

  characters.map(character => @key(character))
}

// What someone has typed, ready to be tried on any number of texts.
pub type Query { keys: List<MatchKey>, case_rule: CaseRule }
  claim not @keys.has(no_key)

pub fn Query.new(typed: Str, take case_rule: CaseRule = :ignore_ascii) -> Query {
  claim result.keys == case_rule.keys(typed.char_list()) and identical(result.case_rule, case_rule)

  Query { keys: case_rule.keys(typed.char_list()), case_rule }
}

// Whether the text has the query's characters in order. It reads the text once, and doesn't
// allocate.
pub fn Query.matches(self, text: Str) -> Bool {
  spec keys = @case_rule.keys(text.char_list())
  claim result == fits(@keys, keys, 0, 0)

  // It folds no more characters than the text has, and none for an empty query.
  claim CaseRule.key.calls.size <= if @keys.is_empty() { 0 } else { keys.size }

  if @keys.is_empty() { return true }

  // The default rule gets its own copy of the scan, which needn't ask at each character which rule
  // it has. slow/speed.sh checks what that saves.
  if @case_rule is :ignore_ascii { @scan(text, :ignore_ascii) } else { @scan(text, @case_rule) }
}

inline fn Query.scan(self, text: Str, case_rule: CaseRule) -> Bool {
  require not @keys.is_empty()
  spec keys = case_rule.keys(text.char_list())
  claim result == fits(@keys, keys, 0, 0)
  claim CaseRule.key.calls.size <= keys.size

  var found = 0
  spec var at = 0
  for character in text.chars {
    invariant 0 <= found < @keys.size
      and 0 <= at <= keys.size
      and _rest.chars.remaining() == text.char_list()[at..]
    invariant fits(@keys, keys, found, at) == fits(@keys, keys, 0, 0)

    proof alignment.next_letter_fits(@keys, keys, found, at)
    spec at += 1
    if case_rule.key(character) == @keys[found] {
      found += 1
      if found == @keys.size { return true }
    }
  }

  false
}

// Returns the highest-scoring way to spell the query with the text's characters, or none if the
// text doesn't match. A match takes time and memory in proportion to its length times the query's.
// It's inline so that `rank` rejects a text just as fast in a program that also has searches.
pub inline fn Query.align(self, text: Str) -> Alignment? {
  spec keys = @case_rule.keys(text.char_list())

  claim (result is not none) == @matches(text)
  claim if result is some(best) {
    spells(@keys, keys, best.positions) and best.score == score_of(text.char_list(), best.positions)
  }

  // The positions are inside the text, as `spans` requires.
  claim if result is some(best) {
    every position in best.positions { position < text.char_count() }
  }

  claim every other: List<Size> {
    if spells(@keys, keys, other) {
      result is some(best) and score_of(text.char_list(), other) <= best.score
    }
  }

  // Of the alignments that score best, it's the earliest.
  claim every other: List<Size> {
    if spells(@keys, keys, other)
        and result is some(best)
        and score_of(text.char_list(), other) == best.score {
      is_no_later(best.positions, other)
    }
  }

  // Beyond the scan in `matches`, a text is only folded and scored if there's something to
  // highlight.
  claim if result is none or @keys.is_empty() {
    CaseRule.keys never called and Candidate.best never called
  }

  prove every other: List<Size> {
    if spells(@keys, keys, other) { fits(@keys, keys, 0, 0) }
  } by {
    alignment.rest_fits(@keys, keys, other, 0)
  }

  if not @matches(text) { return none }
  if @keys.is_empty() { return Alignment { score: 0, positions: [] } }
  characters = text.char_list()
  Candidate { query: @keys, keys: @case_rule.keys(characters), text: characters }.best()
}

// An item that matched. It's borrowed from the caller's list, where it's at `index`. The positions
// count the characters of its text from 0, and not the bytes.
pub data Match<Item> { item: read Item, index: Size, score: Int, positions: List<Size> }

// Says how to order items that have the same score.
pub type TieRule =
  | as_given       // They keep their order.
  | shorter_first  // Texts with fewer characters come first, and those as long keep their order.

// Returns the items that match, best first, and those that tie go by the tie rule. An empty query
// returns them all as given, whatever that rule. `text_of` is called once for each item, and
// mustn't fail.
pub fn Query.rank<Item>(
  self,
  items: [Item],
  text_of: fn(Item) -> Text,
  tie_rule: TieRule = :as_given,
) -> List<Match<Item>> {
  from items

  // Each result is one of the items, with its best alignment.
  claim every found in result { @is_match_in(items, text_of, found) }

  claim every found in result {
    every position in found.positions { position < text_of(found.item).char_count() }
  }

  // No item that matches is left out.
  claim every index, item in items {
    if @matches(text_of(item)) {
      any found in result { found.index == index }
    }
  }

  // Better scores come first, whatever the tie rule.
  claim every later in 0..result.size {
    every earlier in 0..later { result[earlier].score >= result[later].score }
  }

  // A tie goes to the shorter text if that was asked for, and otherwise to the earlier item. So no
  // item is listed twice.
  claim every later in 0..result.size {
    every earlier in 0..later {
      if result[earlier].score == result[later].score {
        length = text_of(items[result[earlier].index]).char_count()
        later_length = text_of(items[result[later].index]).char_count()
        if tie_rule is :shorter_first and not @keys.is_empty() and length != later_length {
          length < later_length
        } else {
          result[earlier].index < result[later].index
        }
      }
    }
  }

  claim if @keys.is_empty() {
    result.size == items.size and every place, found in result { found.index == place }
  }

  // If lengths count, the matches wait in `measured`, so that no text is asked for again.
  is_by_length = tie_rule is :shorter_first and not @keys.is_empty()
  var matches = List<Match<Item>>(), measured = List<Measured<Match<Item>>>()
  for index, item in items {
    invariant every each in measured {
      @is_match_in(items, text_of, each.found)
        and each.length == text_of(items[each.found.index]).char_count()
    }

    // Both lists are in the order given.
    invariant every later, each in measured {
      each.found.index < index
        and every earlier in 0..later { measured[earlier].found.index < each.found.index }
    }

    invariant every later, found in matches {
      found.index < index and every earlier in 0..later { matches[earlier].index < found.index }
    }

    // No match so far has been left out.
    invariant every done in 0..index {
      if @matches(text_of(items[done])) {
        if is_by_length {
          any each in measured { each.found.index == done }
        } else {
          any found in matches { found.index == done }
        }
      }
    }

    text = text_of(item)
    Alignment { score, positions } = @align(text) else continue
    found = Match { item, index, score, positions }
    if is_by_length {
      measured.push(Measured { found, length: text.char_count() })
    } else {
      matches.push(found)
    }
  }

  // An empty query's matches all tie, so they're in order already.
  if @keys.is_empty() { return matches }

  // Sorts are stable, so the one by score leaves its ties in this order.
  if is_by_length {
    measured.sort_by_int(each => each.length)
    matches = without_lengths(measured)
  }

  // The matches are now in the order that they'd have if they all tied.
  prove every later in 0..matches.size {
    every earlier in 0..later {
      wins_tie(
        matches[earlier].index,
        text_of(items[matches[earlier].index]).char_count(),
        matches[later].index,
        text_of(items[matches[later].index]).char_count(),
        is_by_length,
      )
    }
  }

  matches.sort_with((a, b) => a.score > b.score)
  matches
}

// A match, and the number of characters in its text.
data Measured<Found> { found: Found, length: Size }

fn without_lengths<Found>(take measured: List<Measured<Found>>) -> List<Found> {
  claim result.size == measured.size
  claim every place, found in result { identical(found, measured[place].found) }

  var matches = List<Found>()
  for each in take measured { matches.push(take each.found) }
  matches
}

// Whether the item at `index` goes before the one at `other`, if their scores are the same.
spec fn wins_tie(
  index: Int,
  length: Int,
  other: Int,
  other_length: Int,
  is_by_length: Bool,
) -> Bool {
  if is_by_length and length != other_length { length < other_length } else { index < other }
}

spec fn Query.is_match_in<Item>(
  self,
  items: [Item],
  text_of: fn(Item) -> Text,
  found: Match<Item>,
) -> Bool {
  found.index < items.size
    and identical(found.item, items[found.index])
    and @align(text_of(items[found.index])) is some(best)
    and best.score == found.score
    and best.positions == found.positions
}

// A stretch of a text that's drawn in one style.
pub data Span { text: Str, is_highlighted: Bool }

// Cuts a text into spans that are highlighted and plain by turns, given the positions of its match.
// It never cuts what a reader sees as one character, such as a letter and its combining accent, and
// highlights all of that if any part matched.
pub fn spans(text: Str, positions: [Size]) -> List<Span> {
  from text
  require positions.is_empty() or (positions.max() is some(last) and last < text.char_count())

  var is_matched = List.filled(text.char_count(), false)
  for position in positions { is_matched[position] = true }

  var output = List<Span>(), position = 0, start = 0, end = 0
  for grapheme in unicode.graphemes(text) {
    invariant text.is_boundary(end) and _rest.rest == text[end..]

    // This is why `next` is never past the text's last character.
    invariant position == text[..end].char_count()

    proof counts_add_up(text, end, end + grapheme.size)
    next = position + grapheme.char_count()
    is_highlighted = is_matched[position..next].has(true)
    if output.last()?.is_highlighted == is_highlighted { _ = output.pop() } else { start = end }
    end += grapheme.size
    output.push(Span { text: text[start..end], is_highlighted })
    position = next
  }

  output
}
