// The model of a search, which adds up the item's total afresh for each move.

import abbrev { SearchAlignment }
import ./alphabet { Letter, Rule }
import ./query_model { all_spellings, score_of }

pub fn words_in(typed: [Letter]) -> List<List<Letter>> {
  var words = List<List<Letter>>()
  for at, letter in typed {
    if letter == :space { continue }
    if at == 0 or typed[at - 1] == :space { words.push([]) }
    words[words.size - 1].push(letter)
  }

  words
}

// A word's score, and the text and position of each of its characters.
data Placed { score: Int, characters: List<(Int, Size)> }

// Tries every alignment in every text, apart from those that use a taken character.
fn best_place(word: [Letter], names: [List<Letter>], rule: Rule, taken: [(Int, Size)]) -> Placed? {
  var places = List<Placed>()
  for at, name in names {
    for positions in all_spellings(word, name, rule) {
      characters = positions.map(position => (at, position))
      if characters.any(character => taken.has(character)) { continue }
      penalty = if at > 0 { 16 } else { 0 }
      places.push(Placed { score: score_of(name, positions) - penalty, characters })
    }
  }

  most = try places.map(place => place.score).max()
  places.first_where(place => place.score == most)
}

fn characters_of(places: [Placed]) -> List<(Int, Size)> {
  places.flat_map(place => place.characters)
}

fn total_of(places: [Placed]) -> Int {
  used = characters_of(places)
  places.sum(place => place.score) - 32 * (used.size - Set.of(used).size)
}

// The four steps in README.md.
pub fn best_search(typed: [Letter], names: [List<Letter>], rule: Rule) -> SearchAlignment? {
  words = words_in(typed)
  var places = List<Placed>()
  for word in words { places.push(try best_place(word, names, rule, [])) }

  for length in 1..=typed.size {
    for at, word in words {
      if word.size != length { continue }
      others = places[..at] + places[at + 1..]
      taken = characters_of(others)
      if not places[at].characters.any(character => taken.has(character)) { continue }
      moved = best_place(word, names, rule, taken) else continue
      if total_of(others + [moved]) > total_of(places) { places[at] = moved }
    }
  }

  var score = total_of(places), used = characters_of(places)
  phrase = words.flat_map(word => [Letter.space] + word)
  if words.size > 1
      and best_place(phrase[1..], names, rule, []) is some(placed)
      and placed.score >= score {
    score = placed.score
    used = placed.characters
  }

  var positions = List.filled(names.size, List<Size>())
  for at, name in names {
    for position in 0..name.size {
      if used.has((at, position)) { positions[at].push(position) }
    }
  }

  SearchAlignment { score, positions }
}
