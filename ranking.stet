// Puts matches in order, for queries and searches alike.

part of abbrev

// Says how to order items that have the same score.
pub type TieRule =
  | as_given       // They keep their order.
  | shorter_first  // Texts with fewer characters come first, and those as long keep their order.

// A match, and the number of characters in its text.
data Measured<Found> { found: Found, length: Size }

fn without_lengths<Found>(take measured: List<Measured<Found>>) -> List<Found> {
  claim result.size == measured.size
  claim every place, found in result { identical(found, measured[place].found) }

  var matches = List<Found>()
  for each in take measured { matches.push(take each.found) }
  matches
}

// Whether the item at `index` goes before the one at `other`, if their scores are the same.
spec fn wins_tie(
  index: Int,
  length: Int,
  other: Int,
  other_length: Int,
  is_by_length: Bool,
) -> Bool {
  if is_by_length and length != other_length { length < other_length } else { index < other }
}
