// Compares a query's answers for one text with the model's.

import ./inputs { MixedName, Name, Typed, all_lists, query_for, written }
import ./model/alphabet { Letter, Rule }
import ./model/query_model { best_of_all }

fn expect_agreement(typed: [Letter], name: [Letter], rule: Rule) {
  query = query_for(typed, rule)
  expected = best_of_all(typed, name, rule)
  expect query.matches(written(name)) == (expected is not none)
  expect query.align(written(name)) == expected
}

test "every short query and text agree with the model" {
  queries = all_lists([:small_a, :small_b, :space], 3)
  for name in all_lists([:small_a, :capital_a, :small_b, :space], 6) {
    for typed in queries { expect_agreement(typed, name, :ascii) }
  }
}

test "random ones agree under each case rule" (typed: Typed, name: Name, rule: Rule) {
  expect_agreement(typed, name, rule)
}

test "texts of every kind of character agree" (name: MixedName, picks: [u8; 4], rule: Rule) {
  // What's typed comes from the name, or it would seldom match.
  typed = picks.filter_map(pick => name.get(Int(pick) % 14))
  for size in 0..=typed.size { expect_agreement(typed[..size], name, rule) }
}

// The leading space keeps each character from earning the bonus for beginning the text.
fn expect_word_starts_agree(letters: [Letter], max_size: Int) {
  for name in all_lists(letters, max_size) {
    for letter in name { expect_agreement([letter], [Letter.space] + name, :exact) }
  }
}

test "word starts agree wherever any three characters meet" {
  expect_word_starts_agree(Letter.all, 3)
}

test "word starts agree across several marks and apostrophes" {
  expect_word_starts_agree([:small_a, :capital_a, :five, :accent, :straight_quote, :dash], 5)
}

test "word starts agree across several marks and points" {
  expect_word_starts_agree([:small_a, :five, :half, :accent, :full_stop, :comma], 5)
}

// A word start is only worth a gap of up to some 30 characters, which short texts never have.
test "long gaps are weighed against word starts as the model does" {
  filler = List.filled(each(0..45), Letter.small_acute)
  ends = all_lists([:small_a, :capital_a, :small_b], 2)
  for start in ends {
    for end in ends {
      for typed in all_lists([:small_a, :small_b], 3) {
        expect_agreement(typed, start + [:small_a] + filler + end, :ascii)
      }
    }
  }
}
