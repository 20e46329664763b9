// Finds items by several words, in any order, across each item's texts. Each word is a Query.

part of abbrev

// The words that someone has typed, ready to be tried on any number of items.
pub type Search {
  words: List<Query>,
  phrase: Query,      // The words, joined by single spaces.
  turns: List<Size>,  // The words' indexes, in the order that they may move.
}
  // Each word has one turn.
  claim @turns.size == @words.size and every word in @turns { word < @words.size }
  claim every word in 0..@words.size { @turns.has(word) }
  claim every later in 0..@turns.size {
    every earlier in 0..later { moves_before(@words, @turns[earlier], @turns[later]) }
  }

// Words with fewer characters move first, and those as long in the order typed.
spec fn moves_before(words: [Query], one: Int, other: Int) -> Bool {
  size = words.get(one)?.keys.size else 0
  other_size = words.get(other)?.keys.size else 0
  if size != other_size { size < other_size } else { one < other }
}

// The words are split at white space before the case rule is applied, so it can't change them.
pub fn Search.new(typed: Str, case_rule: CaseRule = :ignore_ascii) -> Search {
  claim result.is_search_for(words_in(typed.char_list()), case_rule)
  claim if typed.char_list().all(character => character.is_space()) { result.words.is_empty() } by {
    white_space_has_no_words(typed.char_list())
  }

  characters = typed.char_list()
  words = characters.split_where(character => character.is_space()).filter(word => word.size > 0)
  var by_size = List.filled_by(words.size, at => (words[at].size, Size(at)))
  by_size.sort_by_int(((size, _)) => size)
  Search {
    words: words.map(word => Query { keys: case_rule.keys(word), case_rule }),
    phrase: Query { keys: case_rule.keys(phrase_of(words)), case_rule },
    turns: by_size.map(((_, at)) => at),
  }
}

fn phrase_of(words: [[Char]]) -> List<Char> {
  claim result == joined(words)

  words.join([' '])
}

internal spec fn words_in(typed: [Char]) -> [[Char]] {
  typed.split_where(character => character.is_space()).filter(word => word.size > 0)
}

internal spec fn joined(words: [[Char]]) -> [Char] {
  last = words.last() else return []
  if words.size == 1 { last } else { joined(words[..words.size - 1]) + [' '] + last }
}

spec fn Search.is_search_for(self, words: [[Char]], case_rule: CaseRule) -> Bool {
  @phrase.is_query_for(joined(words), case_rule)
    and @words.size == words.size
    and every at, word in @words { word.is_query_for(words[at], case_rule) }
}

spec fn Query.is_query_for(self, typed: [Char], case_rule: CaseRule) -> Bool {
  identical(@case_rule, case_rule)
    and @keys.size == typed.size
    and every at, key in @keys { key == case_rule.key(typed[at]) }
}

// Whether each word matches one of the texts. It reads them at most once for each word, and doesn't
// allocate.
pub fn Search.matches(self, texts: [Text]) -> Bool {
  claim result == every word in @words {
    any text in texts { word.matches(text) }
  }

  @words.all(word => texts.any(text => word.matches(text)))
}

// An item's score, and a list of the positions to highlight for each of its texts. The score adds
// up any number of words' scores, which an Int might not hold.
pub data SearchAlignment { score: i128, positions: List<List<Size>> }

// Scores one item's texts, of which the first is its main one. Returns none if they don't match.
pub fn Search.align(self, texts: [Text]) -> SearchAlignment? {
  claim (result is not none) == @matches(texts)

  // Each list rises, and is inside its text as `spans` requires.
  claim if result is some(found) {
    found.positions.size == texts.size and every at, used in found.positions {
      rises(used) and every position in used { position < texts[at].char_count() }
    }
  }

  // It's the words, each placed on its own and then given its turn to move, unless the phrase
  // scores at least as much.
  claim if result is some(found) {
    @placements(texts) is some(first) and {
      last = if are_apart(first) { first } else { @after_turns(texts, first) }
      total = total_of(last)
      if @words.size >= 2 and @phrase.place(texts) is some(phrase) and phrase.score >= total {
        found.score == phrase.score and found.combines([phrase])
      } else {
        found.score == total and found.combines(last)
      }
    }
  }

  // No item scores less than it would if its words couldn't move.
  claim if result is some(found) {
    @placements(texts) is some(first)
      and found.score >= total_of(first)
      and if @words.size >= 2 and @phrase.place(texts) is some(phrase) {
        found.score >= phrase.score
      }
  }

  claim if @words.is_empty() {
    result is some(found) and found.score == 0 and every used in found.positions { used.is_empty() }
  }

  // Beyond the scans in `matches`, a text is only folded and scored if there's something to
  // highlight.
  claim if result is none or @words.is_empty() {
    CaseRule.keys never called and Candidate.best never called
  }

  // No word is scored until all of them are known to match.
  if not @matches(texts) { return none }

  placements = try @placements(texts)

  // A picker opens with no words, and then there's nothing to combine or move.
  if placements.is_empty() {
    return SearchAlignment { score: 0, positions: List.filled(texts.size, List<Size>()) }
  }

  var apart = combined(placements, texts.size)
  prove apart.score == total_of(placements)

  // Most items lose nothing to overlaps, and then no word would move.
  proof no_penalty_means_apart(placements)
  if apart.score < placements.sum(placement => i128(placement.score)) {
    apart = combined(@after_turns(texts, placements), texts.size)
  }

  if @words.size >= 2 and @phrase.place(texts) is some(phrase) and phrase.score >= apart.score {
    return combined([phrase], texts.size)
  }

  apart
}

fn Search.placements(self, texts: [Text]) -> List<Placement>? {
  claim (result is not none) == @matches(texts)
  claim if result is some(all) {
    all.size == @words.size and every at, word in @words { word.place(texts) == all[at] }
  }

  claim if result is some(all) { @are_spelled(texts, all) }

  var placements = List<Placement>()
  for word in @words { placements.push(try word.place(texts)) }
  placements
}

// Where a word goes: `at` is the index of its text, and the score allows for which text that is.
data Placement { at: Size, score: Int, positions: List<Size> }

// Picks the text where this word scores most, or the earliest of those that tie. If it's given what
// the other words use, it keeps off those characters.
fn Query.place(self, texts: [Text], others: read Usage? = none) -> Placement? {
  proved require if others is some(usage) { usage.covers(texts) and not @keys.is_empty() }
  claim if others is none {
    (result is not none) == any text in texts { @matches(text) }
  }

  claim if result is some(placed) {
    placed.at < texts.size
      and @align_in(texts, placed.at, others) is some(best)
      and placed.score == best.score - penalty_in(placed.at)
      and placed.positions == best.positions
  }

  claim every at in 0..texts.size {
    @align_in(texts, at, others) returns _
      and if @align_in(texts, at, others) is some(other) {
        result is some(placed) and placed.beats(other, at)
      }
  }

  claim if result is some(placed) { @is_spelled(texts, placed) }

  var best: Placement? = none
  for at in 0..texts.size {
    invariant if best is some(placed) { placed.at < at }

    // The best so far beats each text that has been tried.
    invariant every earlier in 0..at {
      @align_in(texts, earlier, others) returns _
        and if @align_in(texts, earlier, others) is some(other) {
          best is some(placed) and placed.beats(other, earlier)
        }
    }

    Alignment { score, positions } = @align_in(texts, at, others) else continue
    placed = Placement {
      at,
      score: score - if at == 0 { 0 } else { other_text_penalty },
      positions,
    }

    if best is some(leader) and leader.score >= placed.score { continue }
    best = placed
  }

  best
}

fn Query.align_in(self, texts: [Text], at: Size, others: read Usage?) -> Alignment? {
  require at < texts.size
  proved require if others is some(usage) { usage.covers(texts) and not @keys.is_empty() }

  // A word that's placed on its own has a query's best alignment.
  claim if others is none { result == @align(texts[at]) }

  if others is some(usage) { @align_unused(texts[at], usage.counts[at]) } else { @align(texts[at]) }
}

spec fn penalty_in(at: Int) -> Int {
  if at == 0 { 0 } else { other_text_penalty }
}

// Whether it scores more than this alignment in the text at `at`, or ties and is no later.
spec fn Placement.beats(self, other: Alignment, at: Int) -> Bool {
  score = other.score - penalty_in(at)
  @score > score or (@score == score and @at <= at)
}

// Adds up the words' scores, and merges their highlights.
fn combined(placements: [Placement], text_count: Size) -> SearchAlignment {
  proved require every placement in placements { placement.at < text_count }
  claim result.positions.size == text_count and result.combines(placements)
  claim if every placement in placements { rises(placement.positions) } {
    result.score == total_of(placements)
  } by {
    combining_gives_the_total(result, placements)
  }

  claim if placements.size == 1 and rises(placements[0].positions) {
    result.score == placements[0].score
      and result.positions[placements[0].at] == placements[0].positions
  } by {
    one_placement_is_kept(result, placements[0])
  }

  var score: i128 = 0, positions = List.filled(text_count, List<Size>())
  for done, placement in placements {
    // The lists have an entry for each use of a character.
    invariant positions.size == text_count
      and positions.sum(used => used.size) == placements[..done].sum(each => each.positions.size)

    // The package's own proof can do without this, but a user's `claim never panics` can't.
    invariant every at, used in positions { has_just(used, at, placements[..done]) }

    score += placement.score
    positions[placement.at].extend(placement.positions)
  }

  // A word never uses a character twice, so each repeat is an overlap.
  spec total = score
  spec uses = positions.sum(used => used.size)
  for done, edit used in positions {
    // Entries are only ever removed.
    invariant positions.size == text_count and positions.sum(each => each.size) <= uses

    // Each one that has gone has cost the penalty.
    invariant score == total - overlap_penalty * (uses - positions.sum(each => each.size))
    invariant every at, each in positions { has_just(each, at, placements) }
    invariant every at in 0..done { rises(positions[at]) }

    use_count = used.size
    used.sort()
    used.dedup()
    score -= overlap_penalty * (use_count - used.size)
  }

  SearchAlignment { score, positions }
}

// Whether just these words' characters are highlighted, and the score is the sum of theirs, less
// the penalty for each use of a character after the first.
spec fn SearchAlignment.combines(self, placements: [Placement]) -> Bool {
  uses = placements.sum(placement => placement.positions.size)
  overlaps = uses - @positions.sum(used => used.size)
  overlaps >= 0
    and @score == placements.sum(placement => placement.score) - overlap_penalty * overlaps
    and every at, used in @positions { rises(used) and has_just(used, at, placements) }
}

// Whether these are the positions that the words use in one text.
spec fn has_just(used: [Size], at: Int, placements: [Placement]) -> Bool {
  every position: Size { used.has(position) == is_used(placements, at, position) }
}

spec fn is_used(placements: [Placement], at: Int, position: Size) -> Bool {
  any placement in placements { placement.uses(at, position) }
}

spec fn Placement.uses(self, at: Int, position: Size) -> Bool {
  @at == at and @positions.has(position)
}

// How many of this word's characters the others use.
spec fn Placement.shared_count(self, others: [Placement]) -> Int {
  @positions.count(position => is_used(others, @at, position))
}

// The sum of the words' scores, less the penalty each time that one uses a character that an
// earlier one has.
spec fn total_of(placements: [Placement]) -> Int {
  claim result <= placements.sum(placement => placement.score)

  last = placements.last() else return 0
  earlier = placements[..placements.size - 1]
  total_of(earlier) + last.score - overlap_penalty * last.shared_count(earlier)
}

// An item that a search found. It's borrowed from the caller's list, where it's at `index`. There's
// a list of positions for each of its texts.
pub data SearchMatch<Item> {
  item: read Item,
  index: Size,
  score: i128,
  positions: List<List<Size>>,
}

SearchMatch<Item> is Ranked {
  Listed = Item
  fn points(self) -> i128 { @score }
  spec fn item_index(self) -> Int { @index }
  spec fn is_in(self, items: [Item]) -> Bool {
    @index < items.size and identical(@item, items[@index])
  }
}

spec fn SearchMatch.standing(self, texts: [Text]) -> Standing {
  Standing { score: @score, length: main_size(texts), index: @index }
}

// Returns the items that match, best first, and those that tie go by the tie rule, which only looks
// at their main texts. A search with no words returns them all as given, whatever that rule.
// `texts_of` is called once for each item, gives its main text first, and mustn't fail.
pub fn Search.rank<Item>(
  self,
  items: [Item],
  texts_of: fn(Item) -> List<Text>,
  tie_rule: TieRule = :as_given,
) -> List<SearchMatch<Item>> {
  from items

  // Each result is one of the items, with its score and highlights.
  claim every found in result { found.is_in(items) }
  claim every found in result { @is_match_in(items, texts_of, found) }

  // No item that matches is left out.
  claim every index, item in items {
    if @matches(texts_of(item)) {
      any found in result { found.index == index }
    }
  }

  claim every later in 0..result.size {
    every earlier in 0..later {
      one = result[earlier].standing(texts_of(items[result[earlier].index]))
      other = result[later].standing(texts_of(items[result[later].index]))
      one.goes_before(other, tie_rule, not @words.is_empty())
    }
  }

  claim if @words.is_empty() {
    result.size == items.size
      and every place, found in result { found.index == place and found.score == 0 }
  }

  in_ranked_order(items, tie_rule, not @words.is_empty(), (index, item, counts_length) => {
    texts = texts_of(item)
    SearchAlignment { score, positions } = try @align(texts)
    length = if counts_length { main_length(texts) } else { 0 }
    Measured { found: SearchMatch { item, index, score, positions }, length }
  })
}

fn main_length(texts: [Text]) -> Size {
  claim result == main_size(texts)

  texts.first()?.char_count() else 0
}

internal spec fn main_size(texts: [Text]) -> Int {
  if texts.is_empty() { 0 } else { texts[0].char_list().size }
}

spec fn Search.is_match_in<Item>(
  self,
  items: [Item],
  texts_of: fn(Item) -> List<Text>,
  found: SearchMatch<Item>,
) -> Bool {
  found.is_in(items)
    and @align(texts_of(items[found.index])) is some(best)
    and best.score == found.score
    and best.positions == found.positions
}
