// Helpers that put the package's answers in a shape that a test can spell out.

import abbrev { Query, Search, TieRule }

pub fn range_of(size: Size) -> List<Size> { List.filled_by(size, at => at) }

// One item's score and positions.
pub fn aligned(typed: Str, texts: [Text]) -> (i128, List<List<Size>>)? {
  Search(typed).align(texts).map(found => (found.score, found.positions))
}

// Each match's index, score and positions. It also checks that the match has the item at its index.
pub fn query_results(
  query: Query,
  names: [Text],
  tie_rule: TieRule = :as_given,
) -> List<(Size, Int, List<Size>)> {
  matches = query.rank(names, name => name, tie_rule)
  expect matches.all(found => found.item == names[found.index])
  matches.map(found => (found.index, found.score, found.positions))
}

// The same, for a search.
pub fn search_results(
  search: Search,
  items: [List<Text>],
  tie_rule: TieRule = :as_given,
) -> List<(Size, i128, List<List<Size>>)> {
  matches = search.rank(items, texts => texts, tie_rule)
  expect matches.all(found => found.item == items[found.index])
  matches.map(found => (found.index, found.score, found.positions))
}

pub fn indexes<Score, Positions>(results: [(Size, Score, Positions)]) -> List<Size> {
  results.map(((index, _, _)) => index)
}
