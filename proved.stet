// This file is only here for its proofs, and the package's users can't import it.
//
// Stet proves a generic function for each type and closure that it's given. The functions here
// leave the closure open, so they prove `rank`'s claims for every `text_of` that has no side
// effects. `rank` asks nothing of its items' type, so it can only pass an item to `text_of` and
// borrow it.

must not panic

import ./abbrev { CaseRule, Match, Query, Search, SearchMatch, TieRule, is_named, main_size }

// What a picker does on each keystroke. These claims are in terms of what was typed.
fn pick<Item>(
  typed: Str,
  case_rule: CaseRule,
  items: [Item],
  text_of: fn(Item) -> Text,
  tie_rule: TieRule,
) -> List<Match<Item>> {
  from items

  // If nothing is typed, every item is listed as given.
  claim if typed.is_empty() {
    result.size == items.size
      and every place, found in result { identical(found.item, items[place]) }
  }

  // If what's typed is an item's whole text, under the case rule, no longer item is before it.
  // An item that matches is spelled in full if it's as long as what's typed.
  spec length = typed.char_list().size
  claim every later in 0..result.size {
    every earlier in 0..later {
      if length > 0 and text_of(result[later].item).char_list().size == length {
        text_of(result[earlier].item).char_list().size <= length
      }
    }
  } by {
    name = text_of(result[later].item)
    other = text_of(result[earlier].item)
    if length > 0 and name.char_list().size == length and other.char_list().size > length {
      abbrev.whole_text_wins(typed, name, other, case_rule)
    }
  }

  Query(typed, case_rule).rank(items, text_of, tie_rule)
}

// It can't be copied or compared, and it holds a float, a Map and a borrow.
pub unique type Product { name: Text, price: F64, stock: Map<Text, Int>, aisle: Str }

pub fn pick_products(
  typed: Str,
  case_rule: CaseRule,
  items: [Product],
  text_of: fn(Product) -> Text,
  tie_rule: TieRule,
) -> List<Match<Product>> {
  from items

  pick(typed, case_rule, items, text_of, tie_rule)
}

// Any list of items can be ranked by way of their indexes.
pub fn pick_indexes(
  typed: Str,
  case_rule: CaseRule,
  items: [Size],
  text_of: fn(Size) -> Text,
  tie_rule: TieRule,
) -> List<Match<Size>> {
  from items

  pick(typed, case_rule, items, text_of, tie_rule)
}

// What a picker that searches does on each keystroke.
fn search<Item>(
  typed: Str,
  case_rule: CaseRule,
  items: [Item],
  texts_of: fn(Item) -> List<Text>,
  tie_rule: TieRule,
) -> List<SearchMatch<Item>> {
  from items

  // If nothing but white space is typed, every item is listed as given.
  claim if typed.char_list().all(character => character.is_space()) {
    result.size == items.size
      and every place, found in result { identical(found.item, items[place]) }
  }

  // If the words, joined by single spaces, are an item's whole main text under the case rule, that
  // item is listed, and no item with a longer main text is before it.
  spec words = abbrev.words_in(typed.char_list())
  claim every index, item in items {
    if is_named(texts_of(item), words, case_rule) {
      any found in result { found.index == index }
    }
  } by {
    if is_named(texts_of(item), words, case_rule) {
      abbrev.whole_main_text_matches(Search(typed, case_rule), words, case_rule, texts_of(item))
    }
  }

  claim every later in 0..result.size {
    every earlier in 0..later {
      if is_named(texts_of(result[later].item), words, case_rule) {
        main_size(texts_of(result[earlier].item)) <= main_size(texts_of(result[later].item))
      }
    }
  } by {
    own = texts_of(result[later].item)
    other = texts_of(result[earlier].item)
    if is_named(own, words, case_rule) and main_size(other) > main_size(own) {
      abbrev.whole_main_text_wins(Search(typed, case_rule), words, case_rule, own, other)
    }
  }

  Search(typed, case_rule).rank(items, texts_of, tie_rule)
}

pub fn search_products(
  typed: Str,
  case_rule: CaseRule,
  items: [Product],
  texts_of: fn(Product) -> List<Text>,
  tie_rule: TieRule,
) -> List<SearchMatch<Product>> {
  from items

  search(typed, case_rule, items, texts_of, tie_rule)
}

pub fn search_indexes(
  typed: Str,
  case_rule: CaseRule,
  items: [Size],
  texts_of: fn(Size) -> List<Text>,
  tie_rule: TieRule,
) -> List<SearchMatch<Size>> {
  from items

  search(typed, case_rule, items, texts_of, tie_rule)
}

// With one word, and one text for each item, a search ranks just as a query for that word does.
pub fn one_word_ranks_as_a_query(
  typed: Str,
  word: Str,
  case_rule: CaseRule,
  names: [Text],
  tie_rule: TieRule,
) -> ProofOnly<Bool> {
  proved require abbrev.words_in(typed.char_list()) == [word.char_list()]
  claim result

  by_search = Search(typed, case_rule)
  by_query = Query(word, case_rule)
  searched = by_search.rank(names, name => [name], tie_rule)
  queried = by_query.rank(names, name => name, tie_rule)

  prove every name in names {
    by_search.matches([name]) == by_query.matches(name)
      and if by_search.align([name]) is some(found) {
        by_query.align(name) is some(best)
          and found.score == best.score
          and found.positions == [best.positions]
      }
  } by {
    abbrev.one_word_is_a_query(by_search, by_query, word.char_list(), case_rule, name)
  }

  // Both list the same items.
  prove every found in searched {
    any other in queried { other.index == found.index and other.score == found.score }
  }

  prove every found in queried {
    any other in searched { other.index == found.index and other.score == found.score }
  }

  spec lengths = names.map(name => if tie_rule is :shorter_first { name.char_count() } else { 0 })
  spec a = searched.map(found => (found.index, found.score, lengths[found.index]))
  spec b = queried.map(found => (found.index, i128(found.score), lengths[found.index]))
  proof same_members_sorted(
    a,
    b,
    (x, y) => x.1 > y.1 or (x.1 == y.1 and (x.2 < y.2 or (x.2 == y.2 and x.0 < y.0))),
  )

  proof_only(
    searched.size == queried.size and every place,
    found in searched {
      found.index == queried[place].index
        and found.score == queried[place].score
        and found.positions == [queried[place].positions]
    },
  )
}

// Whatever one tie rule lists, any other lists too, with the same index, score and highlights.
pub fn tie_rule_only_orders_a_query(
  query: Query,
  items: [Size],
  text_of: fn(Size) -> Text,
  one: TieRule,
  other: TieRule,
) -> ProofOnly<Bool> {
  claim result

  by_one = query.rank(items, text_of, one)
  by_other = query.rank(items, text_of, other)
  spec is_kept = every found in by_one {
    any same in by_other { identical(found, same) }
  }

  proof_only(is_kept)
}

pub fn tie_rule_only_orders_a_search(
  searched: Search,
  items: [Size],
  texts_of: fn(Size) -> List<Text>,
  one: TieRule,
  other: TieRule,
) -> ProofOnly<Bool> {
  claim result

  by_one = searched.rank(items, texts_of, one)
  by_other = searched.rank(items, texts_of, other)
  spec is_kept = every found in by_one {
    any same in by_other { identical(found, same) }
  }

  proof_only(is_kept)
}
