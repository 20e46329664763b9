// Compares whole rankings with the model's, and with each other.

import abbrev { Alignment, SearchAlignment, TieRule }
import ./inputs { Name, Names, Searched, Typed, as_letters, query_for, search_for, written }
import ./model/alphabet { Letter, Rule }
import ./model/query_model { best_of_all }
import ./model/ranking_model { Standing, ranked_indexes }
import ./model/search_model { best_search, words_in }

test "a query's ranking agrees with the model" (typed: Typed, names: List<Name>, rule: Rule) {
  tie_rule = each(TieRule.all)
  bests = names.map(name => best_of_all(typed, name, rule))
  standings = List.filled_by(names.size, at => bests[at].map(best => Standing {
    score: best.score,
    length: names[at].size,
  }))

  matches = query_for(typed, rule).rank(names, name => written(name), tie_rule)
  expect matches.map(found => found.index)
    == ranked_indexes(standings, tie_rule, has_typed: not typed.is_empty())
  for found in matches {
    expect found.item == names[found.index]
    expect bests[found.index] == Alignment { score: found.score, positions: found.positions }
  }
}

test "a search's ranking agrees with the model" (typed: Searched, items: List<Names>, rule: Rule) {
  tie_rule = each(TieRule.all)
  bests = items.map(names => best_search(typed, as_letters(names), rule))
  standings = List.filled_by(items.size, at => bests[at].map(best => Standing {
    score: best.score,
    length: items[at].first()?.size else 0,
  }))

  matches = search_for(typed, rule).rank(items, names => names.map(name => written(name)), tie_rule)
  expect matches.map(found => found.index)
    == ranked_indexes(standings, tie_rule, has_typed: not words_in(typed).is_empty())
  for found in matches {
    expect found.item == items[found.index]
    expect bests[found.index] == SearchAlignment { score: found.score, positions: found.positions }
  }
}

// The proofs leave out a `text_of` with side effects, such as this one, which ignores its item.
test "a ranking goes by the texts that it was handed" (
  typed: Typed,
  names: List<Name>,
  rule: Rule,
) {
  query = query_for(typed, rule)
  tie_rule = each(TieRule.all)
  var asked = 0
  matches = query.rank(List.filled(names.size, 0.5), _ => {
    asked += 1
    written(names[asked - 1])
  }, tie_rule)

  expected = query.rank(names, name => written(name), tie_rule)
  expect asked == names.size
  expect matches.map(found => (found.index, found.score, found.positions))
    == expected.map(found => (found.index, found.score, found.positions))
}

test "with one word and one text, a search ranks as a query does" (
  typed: Typed,
  names: List<Name>,
  rule: Rule,
) {
  word = typed.filter(letter => letter != :space)
  tie_rule = each(TieRule.all)
  search = search_for([Letter.space] + word + [:space], rule)
  matches = search.rank(names, name => [written(name)], tie_rule)
  expected = query_for(word, rule).rank(names, name => written(name), tie_rule)
  expect matches.size == expected.size
  for place, found in matches {
    expect found.index == expected[place].index and found.score == expected[place].score
    expect found.positions == [expected[place].positions]
  }
}

// The rival has each word, and the whole phrase, as a text of its own.
test "an item's whole main text puts it before a longer one" (
  typed: Searched,
  rest: Name,
  rule: Rule,
) {
  words = words_in(typed).map(word => written(word))
  if not words.is_empty() {
    phrase = words.join(" ")
    rival = [phrase + written(rest) + " ", phrase] + words
    matches = search_for(typed, rule).rank([rival, [phrase]], texts => texts)
    expect matches.map(found => found.index) == [1, 0]
  }
}
