// Compares the package with a model that tries every alignment. The model shares no code with the
// package, and only knows the few characters of `Letter`.

import abbrev { Alignment, CaseRule, Query, Search, SearchAlignment, TieRule }
import unicode

type Kind = capital | small | number | mark | apostrophe | point | other

// There's one for each of Unicode's categories that words are made of, and a few that they aren't.
table Letter     | written: Str | kind: Kind  | ascii_folded: Str | folded: Str {
  small_a        | "a"          | :small      | "a"               | "a"
  capital_a      | "A"          | :capital    | "a"               | "a"
  small_b        | "b"          | :small      | "b"               | "b"
  space          | " "          | :other      | " "               | " "
  small_acute    | "é"          | :small      | "é"               | "é"
  capital_acute  | "É"          | :capital    | "É"               | "é"
  title_case     | "ǅ"          | :capital    | "ǅ"               | "ǆ"
  modifier       | "ー"         | :small      | "ー"              | "ー"
  caseless       | "茶"         | :small      | "茶"              | "茶"
  five           | "5"          | :number     | "5"               | "5"
  arabic_three   | "٣"          | :number     | "٣"               | "٣"
  roman_twelve   | "Ⅻ"          | :number     | "Ⅻ"               | "ⅻ"
  half           | "½"          | :number     | "½"               | "½"
  accent         | "\u{301}"    | :mark       | "\u{301}"         | "\u{301}"
  vowel_sign     | "\u{93e}"    | :mark       | "\u{93e}"         | "\u{93e}"
  circle         | "\u{20dd}"   | :mark       | "\u{20dd}"        | "\u{20dd}"
  straight_quote | "'"          | :apostrophe | "'"               | "'"
  curly_quote    | "’"          | :apostrophe | "’"               | "’"
  full_stop      | "."          | :point      | "."               | "."
  comma          | ","          | :point      | ","               | ","
  dash           | "—"          | :other      | "—"               | "—"
  emoji          | "🍵"         | :other      | "🍵"              | "🍵"
}

// There are so few of these that random queries often match, and in many ways.
type CommonLetter = Letter
  where it is :small_a | :capital_a | :small_b | :space | :small_acute | :capital_acute

type Rule = exact | ascii | folded
type Typed = List<CommonLetter> where it.size <= 4
type Name = List<CommonLetter> where it.size <= 14
type MixedName = List<Letter> where it.size <= 14

fn written(letters: [Letter]) -> Text { letters.map(letter => letter.written).join("") }

fn case_rule_for(rule: Rule) -> CaseRule {
  match rule {
    :exact => :exact
    :ascii => :ignore_ascii
    :folded => :fold(unicode.fold_char)
  }
}

fn query_for(typed: [Letter], rule: Rule) -> Query { Query(written(typed), case_rule_for(rule)) }

fn is_same(a: Letter, b: Letter, rule: Rule) -> Bool {
  match rule {
    :exact => a == b
    :ascii => a.ascii_folded == b.ascii_folded
    :folded => a.folded == b.folded
  }
}

// Every way to spell what was typed, in dictionary order.
fn all_spellings(typed: [Letter], name: [Letter], rule: Rule) -> List<List<Size>> {
  var spellings: List<List<Size>> = [[]]
  for wanted in typed {
    var longer = List<List<Size>>()
    for spelling in spellings {
      for position in (spelling.last() else -1) + 1..name.size {
        if is_same(name[position], wanted, rule) { longer.push(spelling + [position]) }
      }
    }

    spellings = longer
  }

  spellings
}

// The rules in README.md. Marks are dropped first, and beyond each end there's a space.
fn starts_word(name: [Letter], at: Size) -> Bool {
  kinds = name.map(letter => letter.kind)
  before = kinds[..at].filter(kind => kind != :mark).reversed() + [:other, :other]
  after = kinds[at + 1..].filter(kind => kind != :mark) + [:other]
  match (before[1], before[0], kinds[at], after[0]) {
    (_, _, :mark | :apostrophe | :point | :other, _) => false
    (_, :number, :number, _) => false
    (:number, :point, :number, _) => false
    (_, :capital | :small, :small, _) => false
    (:capital | :small | :number, :apostrophe, :small, _) => false
    (_, :capital, :capital, next) => next == :small
    else => true
  }
}

// The table of weights in README.md.
fn score_of(name: [Letter], positions: [Size]) -> Int {
  var score = 0
  for letter, position in positions {
    gap = if letter == 0 { position } else { position - positions[letter - 1] - 1 }
    if gap == 0 or starts_word(name, position) { score += 32 }
    if gap > 0 { score -= 4 }
    if letter > 0 { score -= gap }
  }

  if not name.is_empty() and positions.size == name.size { score += 8 }
  score
}

fn best_of_all(typed: [Letter], name: [Letter], rule: Rule) -> Alignment? {
  var best: Alignment? = none
  for positions in all_spellings(typed, name, rule) {
    score = score_of(name, positions)
    if best is some(earlier) and earlier.score >= score { continue }
    best = Alignment { score, positions }
  }

  best
}

fn expect_agreement(typed: [Letter], name: [Letter], rule: Rule) {
  query = query_for(typed, rule)
  expected = best_of_all(typed, name, rule)
  expect query.matches(written(name)) == (expected is not none)
  expect query.align(written(name)) == expected
}

// Every list of these letters, up to a size.
fn all_lists(letters: [Letter], max_size: Int) -> List<List<Letter>> {
  var lists: List<List<Letter>> = [[]], next = 0
  while lists[next].size < max_size {
    for letter in letters { lists.push(lists[next] + [letter]) }
    next += 1
  }

  lists
}

test "every short query and text agree with the model" {
  queries = all_lists([:small_a, :small_b, :space], 3)
  for name in all_lists([:small_a, :capital_a, :small_b, :space], 6) {
    for typed in queries { expect_agreement(typed, name, :ascii) }
  }
}

test "random ones agree under each case rule" (typed: Typed, name: Name, rule: Rule) {
  expect_agreement(typed, name, rule)
}

test "texts of every kind of character agree" (name: MixedName, picks: [u8; 4], rule: Rule) {
  // What's typed comes from the name, or it would seldom match.
  typed = picks.filter_map(pick => name.get(Int(pick) % 14))
  for size in 0..=typed.size { expect_agreement(typed[..size], name, rule) }
}

// The leading space keeps each character from earning the bonus for beginning the text.
fn expect_word_starts_agree(letters: [Letter], max_size: Int) {
  for name in all_lists(letters, max_size) {
    for letter in name { expect_agreement([letter], [Letter.space] + name, :exact) }
  }
}

test "word starts agree wherever any three characters meet" {
  expect_word_starts_agree(Letter.all, 3)
}

test "word starts agree across several marks and apostrophes" {
  expect_word_starts_agree([:small_a, :capital_a, :five, :accent, :straight_quote, :dash], 5)
}

test "word starts agree across several marks and points" {
  expect_word_starts_agree([:small_a, :five, :half, :accent, :full_stop, :comma], 5)
}

// A word start is only worth a gap of up to some 30 characters, which short texts never have.
test "long gaps are weighed against word starts as the model does" {
  filler = List.filled(each(0..45), Letter.small_acute)
  ends = all_lists([:small_a, :capital_a, :small_b], 2)
  for start in ends {
    for end in ends {
      for typed in all_lists([:small_a, :small_b], 3) {
        expect_agreement(typed, start + [:small_a] + filler + end, :ascii)
      }
    }
  }
}

// The proofs leave out a `text_of` with side effects, such as this one, which ignores its item.
test "a ranking goes by the texts that it was handed" (
  typed: Typed,
  names: List<Name>,
  rule: Rule,
) {
  query = query_for(typed, rule)
  tie_rule = each(TieRule.all)
  var asked = 0
  matches = query.rank(List.filled(names.size, 0.5), _ => {
    asked += 1
    written(names[asked - 1])
  }, tie_rule)

  expected = query.rank(names, name => written(name), tie_rule)
  expect asked == names.size
  expect matches.map(found => (found.index, found.score, found.positions))
    == expected.map(found => (found.index, found.score, found.positions))
}

// What an item is ranked by.
data Standing { score: i128, length: Size }

// Whether an item stays before one that was given later.
fn stays_before(earlier: Standing, later: Standing, tie_rule: TieRule, has_typed: Bool) -> Bool {
  if earlier.score != later.score { return earlier.score > later.score }
  tie_rule == :as_given or not has_typed or earlier.length <= later.length
}

test "a ranking agrees with the model" (typed: Typed, names: List<Name>, rule: Rule) {
  tie_rule = each(TieRule.all)
  var expected = List<(Int, Alignment)>()
  for index, name in names {
    best = best_of_all(typed, name, rule) else continue
    place = expected.count(
      ((earlier, other)) => stays_before(
        Standing { score: other.score, length: names[earlier].size },
        Standing { score: best.score, length: name.size },
        tie_rule,
        has_typed: not typed.is_empty(),
      )
    )

    expected.insert(place, (index, best))
  }

  matches = query_for(typed, rule).rank(names, name => written(name), tie_rule)
  expect matches.size == expected.size
  for place, (index, best) in expected {
    found = matches[place]
    expect found.index == index and found.item == names[index]
    expect found.score == best.score and found.positions == best.positions
  }
}

// The rest of this file is about searches.

type Searched = List<CommonLetter> where it.size <= 6
type Names = List<Name> where it.size <= 4

fn as_letters(names: [Name]) -> List<List<Letter>> { names.map(name => name) }

fn search_for(typed: [Letter], rule: Rule) -> Search { Search(written(typed), case_rule_for(rule)) }

fn words_in(typed: [Letter]) -> List<List<Letter>> {
  var words = List<List<Letter>>()
  for at, letter in typed {
    if letter == :space { continue }
    if at == 0 or typed[at - 1] == :space { words.push([]) }
    words[words.size - 1].push(letter)
  }

  words
}

// A word's score, and the text and position of each of its characters.
data Placed { score: Int, characters: List<(Int, Size)> }

// Tries every alignment in every text, apart from those that use a taken character.
fn best_place(word: [Letter], names: [List<Letter>], rule: Rule, taken: [(Int, Size)]) -> Placed? {
  var places = List<Placed>()
  for at, name in names {
    for positions in all_spellings(word, name, rule) {
      characters = positions.map(position => (at, position))
      if characters.any(character => taken.has(character)) { continue }
      penalty = if at > 0 { 16 } else { 0 }
      places.push(Placed { score: score_of(name, positions) - penalty, characters })
    }
  }

  most = try places.map(place => place.score).max()
  places.first_where(place => place.score == most)
}

fn characters_of(places: [Placed]) -> List<(Int, Size)> {
  places.flat_map(place => place.characters)
}

fn total_of(places: [Placed]) -> Int {
  used = characters_of(places)
  places.sum(place => place.score) - 32 * (used.size - Set.of(used).size)
}

// The four steps in README.md.
fn best_search(typed: [Letter], names: [List<Letter>], rule: Rule) -> SearchAlignment? {
  words = words_in(typed)
  var places = List<Placed>()
  for word in words { places.push(try best_place(word, names, rule, [])) }

  for length in 1..=typed.size {
    for at, word in words {
      if word.size != length { continue }
      others = places[..at] + places[at + 1..]
      taken = characters_of(others)
      if not places[at].characters.any(character => taken.has(character)) { continue }
      moved = best_place(word, names, rule, taken) else continue
      if total_of(others + [moved]) > total_of(places) { places[at] = moved }
    }
  }

  var score = total_of(places), used = characters_of(places)
  phrase = words.flat_map(word => [Letter.space] + word)
  if words.size > 1
      and best_place(phrase[1..], names, rule, []) is some(placed)
      and placed.score >= score {
    score = placed.score
    used = placed.characters
  }

  var positions = List.filled(names.size, List<Size>())
  for at, name in names {
    for position in 0..name.size {
      if used.has((at, position)) { positions[at].push(position) }
    }
  }

  SearchAlignment { score, positions }
}

fn expect_search_agreement(typed: [Letter], names: [List<Letter>], rule: Rule) {
  search = search_for(typed, rule)
  texts = names.map(name => written(name))
  expected = best_search(typed, names, rule)
  expect search.matches(texts) == (expected is not none)
  expect search.align(texts) == expected
}

test "every short search of two texts agrees with the model" {
  letters: List<Letter> = [:small_a, :small_b, :space]
  searches = all_lists(letters, 4)
  for main in all_lists(letters, 3) {
    for other in all_lists(letters, 3) {
      for typed in searches { expect_search_agreement(typed, [main, other], :ascii) }
    }
  }
}

test "random searches agree under each case rule" (typed: Searched, names: Names, rule: Rule) {
  expect_search_agreement(typed, as_letters(names), rule)

  // A random search often has just one word.
  for at in 0..typed.size {
    expect_search_agreement(typed[..at] + [:space] + typed[at..], as_letters(names), rule)
  }
}

fn typed_as(words: [List<Letter>]) -> List<Letter> { words.join([Letter.space]) }

// It takes three words for one to move onto characters that another has left.
test "any three short words move as the model's do" {
  words = all_lists([:small_a, :small_b], 2).filter(word => not word.is_empty())
  typed = typed_as([each(words), each(words), each(words)])
  for main in all_lists([:capital_a, :small_b, :space], 4) {
    for other in all_lists([:small_a, :small_b], 2) {
      expect_search_agreement(typed, [main, other], :ascii)
    }
  }
}

// Words of these letters match most texts of them, and overlap there.
type CrowdedLetter = Letter where it is :small_a | :capital_a | :small_b | :space
type Crowded = List<CrowdedLetter> where it.size <= 10

test "many overlapping words move as the model's do" (
  typed: Crowded,
  texts: [Crowded; 3],
  rule: Rule,
) {
  names: List<List<Letter>> = texts.map(text => text)
  expect_search_agreement(typed, names, rule)
  for length in 1..=3 {
    words: List<List<Letter>> = typed.chunks(length).map(word => copy word)
    expect_search_agreement(typed_as(words), names, rule)
  }
}

// Short texts have few ties between texts, and none between a phrase and its words.
test "long gaps are weighed against other texts and phrases as the model does" {
  filler = List.filled(each(0..70), Letter.small_acute)
  for start in all_lists([:small_a, :space], 2) {
    for end in all_lists([:capital_a, :small_b, :space], 2) {
      long = start + filler + end
      for typed in all_lists([:small_a, :small_b, :space], 3) {
        expect_search_agreement(typed, [long], :ascii)
        expect_search_agreement(typed, [long, typed], :ascii)
        expect_search_agreement(typed, [[:small_b], long], :ascii)
      }
    }
  }
}

test "a search's ranking agrees with the model" (typed: Searched, items: List<Names>, rule: Rule) {
  tie_rule = each(TieRule.all)
  var expected = List<(Int, SearchAlignment)>()
  for index, names in items {
    best = best_search(typed, as_letters(names), rule) else continue
    place = expected.count(
      ((earlier, other)) => stays_before(
        Standing { score: other.score, length: items[earlier].first()?.size else 0 },
        Standing { score: best.score, length: names.first()?.size else 0 },
        tie_rule,
        has_typed: not words_in(typed).is_empty(),
      )
    )

    expected.insert(place, (index, best))
  }

  matches = search_for(typed, rule).rank(items, names => names.map(name => written(name)), tie_rule)
  expect matches.size == expected.size
  for place, (index, best) in expected {
    found = matches[place]
    expect found.index == index and found.item == items[index]
    expect found.score == best.score and found.positions == best.positions
  }
}

test "with one word and one text, a search ranks as a query does" (
  typed: Typed,
  names: List<Name>,
  rule: Rule,
) {
  word = typed.filter(letter => letter != :space)
  tie_rule = each(TieRule.all)
  search = search_for([Letter.space] + word + [:space], rule)
  matches = search.rank(names, name => [written(name)], tie_rule)
  expected = query_for(word, rule).rank(names, name => written(name), tie_rule)
  expect matches.size == expected.size
  for place, found in matches {
    expect found.index == expected[place].index and found.score == expected[place].score
    expect found.positions == [expected[place].positions]
  }
}

// The rival has each word, and the whole phrase, as a text of its own.
test "an item's whole main text puts it before a longer one" (
  typed: Searched,
  rest: Name,
  rule: Rule,
) {
  words = words_in(typed).map(word => written(word))
  if not words.is_empty() {
    phrase = words.join(" ")
    rival = [phrase + written(rest) + " ", phrase] + words
    matches = search_for(typed, rule).rank([rival, [phrase]], texts => texts)
    expect matches.map(found => found.index) == [1, 0]
  }
}
