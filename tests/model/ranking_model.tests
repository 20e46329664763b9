// The model of a ranking, which inserts each match after those that stay before it.

import abbrev { TieRule }

// What an item is ranked by.
pub data Standing { score: i128, length: Size }

// Whether an item stays before one that was given later.
fn stays_before(earlier: Standing, later: Standing, tie_rule: TieRule, has_typed: Bool) -> Bool {
  if earlier.score != later.score { return earlier.score > later.score }
  tie_rule == :as_given or not has_typed or earlier.length <= later.length
}

// The indexes of the items that match, in order. An item that doesn't match has no standing.
pub fn ranked_indexes(standings: [Standing?], tie_rule: TieRule, has_typed: Bool) -> List<Size> {
  var ranked = List<(Size, Standing)>()
  for index, entry in standings {
    standing = entry else continue
    place = ranked.count(((_, earlier)) => stays_before(earlier, standing, tie_rule, has_typed))
    ranked.insert(place, (index, standing))
  }

  ranked.map(((index, _)) => index)
}
