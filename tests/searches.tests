// Compares a search's answers for one item with the model's.

import ./inputs { Names, Searched, all_lists, as_letters, search_for, written }
import ./model/alphabet { Letter, Rule }
import ./model/search_model { best_search }

fn expect_search_agreement(typed: [Letter], names: [List<Letter>], rule: Rule) {
  search = search_for(typed, rule)
  texts = names.map(name => written(name))
  expected = best_search(typed, names, rule)
  expect search.matches(texts) == (expected is not none)
  expect search.align(texts) == expected
}

test "every short search of two texts agrees with the model" {
  letters: List<Letter> = [:small_a, :small_b, :space]
  searches = all_lists(letters, 4)
  for main in all_lists(letters, 3) {
    for other in all_lists(letters, 3) {
      for typed in searches { expect_search_agreement(typed, [main, other], :ascii) }
    }
  }
}

test "random searches agree under each case rule" (typed: Searched, names: Names, rule: Rule) {
  expect_search_agreement(typed, as_letters(names), rule)

  // A random search often has just one word.
  for at in 0..typed.size {
    expect_search_agreement(typed[..at] + [:space] + typed[at..], as_letters(names), rule)
  }
}

fn typed_as(words: [List<Letter>]) -> List<Letter> { words.join([Letter.space]) }

// It takes three words for one to move onto characters that another has left.
test "any three short words move as the model's do" {
  words = all_lists([:small_a, :small_b], 2).filter(word => not word.is_empty())
  typed = typed_as([each(words), each(words), each(words)])
  for main in all_lists([:capital_a, :small_b, :space], 4) {
    for other in all_lists([:small_a, :small_b], 2) {
      expect_search_agreement(typed, [main, other], :ascii)
    }
  }
}

// Words of these letters match most texts of them, and overlap there.
type CrowdedLetter = Letter where it is :small_a | :capital_a | :small_b | :space
type Crowded = List<CrowdedLetter> where it.size <= 10

test "many overlapping words move as the model's do" (
  typed: Crowded,
  texts: [Crowded; 3],
  rule: Rule,
) {
  names: List<List<Letter>> = texts.map(text => text)
  expect_search_agreement(typed, names, rule)
  for length in 1..=3 {
    words: List<List<Letter>> = typed.chunks(length).map(word => copy word)
    expect_search_agreement(typed_as(words), names, rule)
  }
}

// Short texts have few ties between texts, and none between a phrase and its words.
test "long gaps are weighed against other texts and phrases as the model does" {
  filler = List.filled(each(0..70), Letter.small_acute)
  for start in all_lists([:small_a, :space], 2) {
    for end in all_lists([:capital_a, :small_b, :space], 2) {
      long = start + filler + end
      for typed in all_lists([:small_a, :small_b, :space], 3) {
        expect_search_agreement(typed, [long], :ascii)
        expect_search_agreement(typed, [long, typed], :ascii)
        expect_search_agreement(typed, [[:small_b], long], :ascii)
      }
    }
  }
}
