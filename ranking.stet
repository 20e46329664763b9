// Collects matches and puts them in order, for queries and searches alike. `goes_before` states the
// order, and `in_ranked_order` produces it.

part of abbrev

// Says how to order items that have the same score.
pub type TieRule =
  | as_given       // They keep their order.
  | shorter_first  // Texts with fewer characters come first, and those as long keep their order.

// What a match's place in a ranking goes by.
spec data Standing { score: Int, length: Int, index: Int }

// The order of matches. Better scores come first. A tie goes to the shorter text if that was asked
// for and something was typed, and otherwise to the earlier item. So no item is listed twice.
spec fn Standing.goes_before(self, other: Standing, tie_rule: TieRule, has_typed: Bool) -> Bool {
  if @score != other.score { return @score > other.score }
  is_by_length = tie_rule is :shorter_first and has_typed
  if is_by_length and @length != other.length {
    @length < other.length
  } else {
    @index < other.index
  }
}

// A `Match` or a `SearchMatch`. `Listed` is the type of the caller's items.
trait Ranked {
  type Listed
  points(self) -> i128
  spec item_index(self) -> Int
  spec is_in(self, items: [Self.Listed]) -> Bool
}

// A match, and the number of characters in its text.
data Measured<Found> { found: Found, length: Size }

Measured<Found: Ranked> is Ranked {
  Listed = Found.Listed
  fn points(self) -> i128 { @found.points() }
  spec fn item_index(self) -> Int { @found.item_index() }
  spec fn is_in(self, items: [Found.Listed]) -> Bool { @found.is_in(items) }
}

// Returns the items' matches, in the order that `goes_before` states. It calls `try_item` once for
// each item, with its index and whether lengths count. Finding a length takes another scan of the
// text, so `try_item` gives 0 if they don't.
//
// This and `call_match_of` are inline, and `in_given_order` isn't, since that measured fastest.
inline fn in_ranked_order<Item, Found: Ranked of Item>(
  items: [Item],
  tie_rule: TieRule,
  has_typed: Bool,
  try_item: fn(Size, Item, Bool) -> Measured<Found>?,
) -> List<Found> {
  // Sorts are stable, so `best_first` leaves ties in the order that it's given.
  if tie_rule is :shorter_first and has_typed {
    var measured = in_given_order(items, (index, item) => try_item(index, item, true))
    measured.sort_by_int(each => each.length)

    // These two steps make `rank`'s proof quick, which callers repeat for their own items.
    prove every later, other in measured {
      every earlier in 0..later {
        one = measured[earlier]
        one.length < other.length
          or (one.length == other.length and one.item_index() < other.item_index())
      }
    }

    prove every each in measured {
      is_match_among(items, (index, item) => try_item(index, item, true), each)
    }

    return best_first(without_lengths(measured))
  }

  matches = in_given_order(items, (index, item) => (try try_item(index, item, false)).found)

  // If nothing was typed, they all tie.
  if has_typed { best_first(matches) } else { matches }
}

fn best_first<Found: Ranked>(take matches: List<Found>) -> List<Found> {
  matches.sort_with((a, b) => a.points() > b.points())
  matches
}

// Returns the match of each item that has one.
fn in_given_order<Item, Found: Ranked of Item>(
  items: [Item],
  match_of: fn(Size, Item) -> Found?,
) -> List<Found> {
  var matches = List<Found>()
  for index, item in items {
    invariant every found in matches { is_match_among(items, match_of, found) }

    // This doesn't name `match_of`, so a caller can rely on it even if that has side effects.
    invariant every found in matches { found.is_in(items) }

    // The matches are in the order given.
    invariant every later, found in matches {
      found.item_index() < index
        and every earlier in 0..later { matches[earlier].item_index() < found.item_index() }
    }

    // No match so far has been left out.
    invariant every done in 0..index {
      call_match_of(match_of, done, items[done]) returns _
        and if call_match_of(match_of, done, items[done]) is not none {
          any found in matches { found.item_index() == done }
        }
    }

    // This is for when nothing was typed, and so every item matches.
    invariant if every done in 0..index { call_match_of(match_of, done, items[done]) is not none } {
      matches.size == index and every place, found in matches { found.item_index() == place }
    }

    matches.push(call_match_of(match_of, index, item) else continue)
  }

  matches
}

spec fn is_match_among<Item, Found: Ranked of Item>(
  items: [Item],
  match_of: fn(Size, Item) -> Found?,
  found: Found,
) -> Bool {
  index = found.item_index()
  0 <= index < items.size and match_of(index, items[index]) is some(same) and identical(found, same)
}

// An invariant has to say that these calls returned, and it can only say that of a named function.
inline fn call_match_of<Item, Found>(
  match_of: fn(Size, Item) -> Found?,
  index: Size,
  item: Item,
) -> Found? {
  match_of(index, item)
}

fn without_lengths<Found>(take measured: List<Measured<Found>>) -> List<Found> {
  claim result.size == measured.size
  claim every place, found in result { identical(found, measured[place].found) }

  var matches = List<Found>()
  for each in take measured { matches.push(take each.found) }
  matches
}
