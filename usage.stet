// Keeps track of which characters a search's words are using, so that a word can keep off them.

part of abbrev

// How many words use each character of each text. With this, a turn needn't look at the other
// words, so it takes no longer however many there are.
type Usage { counts: List<List<Int>> }

// No character is in use. This has no counts at all, so it costs nothing to make.
fn Usage.empty() -> Usage { Usage { counts: [] } }

fn Usage.new(texts: [Text], placements: [Placement]) -> Usage {
  proved require every placement in placements { placement.is_inside(texts) }
  claim result.tallies(texts, placements)

  var usage = Usage { counts: texts.map(text => List.filled(text.char_count(), 0)) }
  for done, placement in placements {
    invariant usage.tallies(texts, placements[..done])

    usage.add(placement, 1)
  }

  usage
}

fn Usage.counts_in(self, at: Size) -> [Int] { @counts.get(at) else [] }

type CountChange = Int where -1 <= it <= 1

fn Usage.add(edit self, placement: Placement, change: CountChange) {
  proved require placement.at < @counts.size and rises(placement.positions)

  // A count is at most the number of words, which is a Size, so adding to it can't overflow.
  proved require every position in placement.positions {
    position < @counts[placement.at].size and 0 <= @counts[placement.at][position] <= Size.largest()
  }

  claim @counts.size == old @counts.size and every at, counts in @counts {
    counts.size == old @counts[at].size and every position, count in counts {
      count == old @counts[at][position] + if placement.uses(at, position) { change } else { 0 }
    }
  }

  for done, position in placement.positions {
    invariant @counts.size == old @counts.size and every at, counts in @counts {
      counts.size == old @counts[at].size and every each, count in counts {
        count
          == old @counts[at][each]
            + if at == placement.at and placement.positions[..done].has(each) { change } else { 0 }
      }
    }

    @counts[placement.at][position] += change
  }
}

// Whether it only has counts for characters that these texts have.
spec fn Usage.is_inside(self, texts: [Text]) -> Bool {
  every at, text in texts { @counts_in(at).size <= text.char_list().size }
}

spec fn Usage.covers(self, texts: [Text]) -> Bool {
  @counts.size == texts.size
    and every at, text in texts { @counts[at].size == text.char_list().size }
}

spec fn Usage.tallies(self, texts: [Text], placements: [Placement]) -> Bool {
  @covers(texts) and every at, counts in @counts {
    every position, count in counts {
      count == placements.count(placement => placement.uses(at, position))
    }
  }
}
