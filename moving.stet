// Gives each word of a search one turn to move off the characters that other words use.

part of abbrev

// Returns where the words are after their turns, given where each was placed on its own.
fn Search.after_turns(self, texts: [Text], first: [Placement]) -> List<Placement> {
  var usage = Usage(texts, first), placements = copy first
  for word in @turns {
    usage.add(first[word], -1)
    if @words[word].better_place(texts, first[word], usage) is some(better) {
      placements[word] = better
    }

    usage.add(placements[word], 1)
  }

  placements
}

// Returns where this word moves to, or none if it stays. `others` is what the other words use.
fn Query.better_place(self, texts: [Text], placed: Placement, others: Usage) -> Placement? {
  shared_count = placed.positions.count(position => others.counts[placed.at][position] > 0)
  if shared_count == 0 { return none }

  free = try @place(texts, others)
  if free.score > placed.score - overlap_penalty * shared_count { free } else { none }
}

// As `align`, but with just the characters whose count is 0. The others still make gaps and decide
// where words start.
fn Query.align_unused(self, text: Str, counts: [Int]) -> Alignment? {
  if not @matches(text) { return none }
  characters = text.char_list()
  var keys = @case_rule.keys(characters)
  for position, count in counts {
    if count > 0 { keys[position] = no_key }
  }

  Candidate { query: @keys, keys, text: characters }.best()
}

// How many words use each character of each text. With this, a turn needn't look at the other
// words, so it takes no longer however many there are.
type Usage { counts: List<List<Int>> }

fn Usage.new(texts: [Text], placements: [Placement]) -> Usage {
  var usage = Usage { counts: texts.map(text => List.filled(text.char_count(), 0)) }
  for placement in placements { usage.add(placement, 1) }
  usage
}

fn Usage.add(edit self, placement: Placement, change: Int) {
  for position in placement.positions { @counts[placement.at][position] += change }
}

spec fn Usage.covers(self, texts: [Text]) -> Bool {
  @counts.size == texts.size
    and every at, text in texts { @counts[at].size == text.char_list().size }
}
