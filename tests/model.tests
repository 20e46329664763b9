// Compares the package with a model that tries every alignment. The model shares no code with the
// package, and only knows the few characters of `Letter`.

import abbrev { Alignment, CaseRule, Query }
import unicode

// There are so few that random queries often match, and in many ways.
table Letter    | written: Str | is_capital: Bool | ascii_folded: Str | folded: Str {
  small_a       | "a"          | false            | "a"               | "a"
  capital_a     | "A"          | true             | "a"               | "a"
  small_b       | "b"          | false            | "b"               | "b"
  space         | " "          | false            | " "               | " "
  small_acute   | "é"          | false            | "é"               | "é"
  capital_acute | "É"          | true             | "É"               | "é"
}

type Rule = exact | ascii | folded
type Typed = List<Letter> where it.size <= 4
type Name = List<Letter> where it.size <= 14

fn written(letters: [Letter]) -> Text { letters.map(letter => letter.written).join("") }

fn query_for(typed: [Letter], rule: Rule) -> Query {
  case_rule: CaseRule = match rule {
    :exact => :exact
    :ascii => :ignore_ascii
    :folded => :fold(unicode.fold_char)
  }

  Query(written(typed), case_rule)
}

fn is_same(a: Letter, b: Letter, rule: Rule) -> Bool {
  match rule {
    :exact => a == b
    :ascii => a.ascii_folded == b.ascii_folded
    :folded => a.folded == b.folded
  }
}

// Every way to spell what was typed, in dictionary order.
fn all_spellings(typed: [Letter], name: [Letter], rule: Rule) -> List<List<Size>> {
  var spellings: List<List<Size>> = [[]]
  for wanted in typed {
    var longer = List<List<Size>>()
    for spelling in spellings {
      for position in (spelling.last() else -1) + 1..name.size {
        if is_same(name[position], wanted, rule) { longer.push(spelling + [position]) }
      }
    }

    spellings = longer
  }

  spellings
}

fn starts_word(name: [Letter], at: Size) -> Bool {
  if name[at] == :space { return false }
  if at == 0 or name[at - 1] == :space { return true }
  is_before_small = name.get(at + 1) is some(next) and next != :space and not next.is_capital
  name[at].is_capital and (not name[at - 1].is_capital or is_before_small)
}

// The table of weights in README.md.
fn score_of(name: [Letter], positions: [Size]) -> Int {
  var score = 0
  for letter, position in positions {
    gap = if letter == 0 { position } else { position - positions[letter - 1] - 1 }
    if gap == 0 or starts_word(name, position) { score += 32 }
    if gap > 0 { score -= 4 }
    if letter > 0 { score -= gap }
  }

  if not name.is_empty() and positions.size == name.size { score += 8 }
  score
}

fn best_of_all(typed: [Letter], name: [Letter], rule: Rule) -> Alignment? {
  var best: Alignment? = none
  for positions in all_spellings(typed, name, rule) {
    score = score_of(name, positions)
    if best is some(earlier) and earlier.score >= score { continue }
    best = Alignment { score, positions }
  }

  best
}

fn expect_agreement(typed: [Letter], name: [Letter], rule: Rule) {
  query = query_for(typed, rule)
  expected = best_of_all(typed, name, rule)
  expect query.matches(written(name)) == (expected is not none)
  expect query.align(written(name)) == expected
}

// Every list of these letters, up to a size.
fn all_lists(letters: [Letter], max_size: Int) -> List<List<Letter>> {
  var lists: List<List<Letter>> = [[]], next = 0
  while lists[next].size < max_size {
    for letter in letters { lists.push(lists[next] + [letter]) }
    next += 1
  }

  lists
}

test "every short query and text agree with the model" {
  queries = all_lists([:small_a, :small_b, :space], 3)
  for name in all_lists([:small_a, :capital_a, :small_b, :space], 6) {
    for typed in queries { expect_agreement(typed, name, :ascii) }
  }
}

test "random ones agree under each case rule" (typed: Typed, name: Name, rule: Rule) {
  expect_agreement(typed, name, rule)
}

// A word start is only worth a gap of up to some 30 characters, which short texts never have.
test "long gaps are weighed against word starts as the model does" {
  filler = List.filled(each(0..45), Letter.small_acute)
  ends = all_lists([:small_a, :capital_a, :small_b], 2)
  for start in ends {
    for end in ends {
      for typed in all_lists([:small_a, :small_b], 3) {
        expect_agreement(typed, start + [:small_a] + filler + end, :ascii)
      }
    }
  }
}

test "a ranking agrees with the model" (typed: Typed, names: List<Name>, rule: Rule) {
  // Each match goes after all the earlier ones that score at least as much.
  var expected = List<(Int, Alignment)>()
  for index, name in names {
    best = best_of_all(typed, name, rule) else continue
    expected.insert(expected.count(((_, other)) => other.score >= best.score), (index, best))
  }

  matches = query_for(typed, rule).rank(names, name => written(name))
  expect matches.size == expected.size
  for place, (index, best) in expected {
    found = matches[place]
    expect found.index == index and found.item == names[index]
    expect found.score == best.score and found.positions == best.positions
  }
}
