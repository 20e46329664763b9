// How queries and searches ask about items, and in what order they list the matches.

import ./tests/helpers { indexes, query_results, range_of, search_results }

// Items

// It's unique, so ranking can't have copied it.
unique type Product { brand: Text, name: Text, code: Int }

fn products() -> List<Product> {
  [
    Product { brand: "Acme", name: "Rice", code: 41 },
    Product { brand: "Acme", name: "Tea", code: 42 },
  ]
}

test "items may be of any type, and their text may be worked out" {
  items = products()
  matches = Query("at").rank(items, product => "{product.brand} {product.name}")
  expect matches.size == 1
  expect matches[0].item.name == "Tea" and matches[0].index == 1 and matches[0].positions == [0, 5]
}

test "a search's items may be of any type too" {
  items = products()
  matches =
    Search("42 acme tea").rank(items, product => [product.name, product.brand, "{product.code}"])
  expect matches.size == 1 and matches[0].item.name == "Tea" and matches[0].index == 1
}

// Notes that an item was asked for its texts. The item 0 has none.
fn noted_texts(edit asked: List<Int>, number: Int) -> List<Text> {
  asked.push(number)
  if number == 0 { [] } else { ["{number}", "Item"] }
}

test "each item is asked for its texts once, in order, whether or not it matches" {
  numbers: List<Int> = [100, 0, 10, 3, 21, 1]
  tie_rule = each(TieRule.all)
  is_search = each(false, true)
  var asked = List<Int>()
  order = if is_search {
    Search("1 item")
      .rank(numbers, n => noted_texts(edit asked, n), tie_rule)
      .map(found => found.index)
  } else {
    Query("1")
      .rank(numbers, n => noted_texts(edit asked, n).first_items(1).join(""), tie_rule)
      .map(found => found.index)
  }

  expect asked == numbers
  expect order == if tie_rule is :shorter_first { [5, 2, 0, 4] } else { [5, 0, 2, 4] }
}

// Ties as given

test "a query's ties keep their order in a long list" {
  numbers = range_of(3000)
  names = numbers.map(n => if n % 3 == 0 { "a tea {9999 - n}" } else { "tea {9999 - n}" })
  expect indexes(query_results(Query("tea"), names))
    == numbers.filter(n => n % 3 != 0) + numbers.filter(n => n % 3 == 0)
}

test "a search's ties keep their order in a long list" {
  numbers = range_of(3000)
  matches = Search("tea").rank(numbers, n => if n % 3 == 0 { ["", "tea"] } else { ["tea"] })
  expect matches.map(found => found.index)
    == numbers.filter(n => n % 3 != 0) + numbers.filter(n => n % 3 == 0)
}

test "scores below zero are ranked like any others" {
  expect search_results(Search("o f"), [["Go", "Self"], ["Profile"], ["Stop", "Half"]])
    == [(1, -8, [[2, 3]]), (0, -24, [[1], [3]]), (2, -24, [[2], [3]])]
}

// Shorter first, in a query

test "a tie only goes to the shorter text if that's asked for" {
  names: List<Text> = ["Apple Juice", "Apple Pie", "Pear", "Apple"]
  expect query_results(Query("appl"), names, :shorter_first)
    == [(3, 128, range_of(4)), (1, 128, range_of(4)), (0, 128, range_of(4))]
  expect Query("appl").rank(names, name => name).map(found => found.index) == [0, 1, 3]
}

test "a better score comes first, however long its text is" {
  names: List<Text> = ["Oat Milk", "Milk Chocolate", "Family", "Milk"]
  expect query_results(Query("mil"), names, :shorter_first)
    == [(3, 96, [0, 1, 2]), (1, 96, [0, 1, 2]), (0, 92, [4, 5, 6]), (2, 60, [2, 3, 4])]
}

test "items with the same score and length keep their order" {
  names: List<Text> = ["Tea Cakes", "Tea Pots", "Tea Bags", "Tea Cups"]
  expect query_results(Query("tea"), names, :shorter_first)
    == [(1, 96, [0, 1, 2]), (2, 96, [0, 1, 2]), (3, 96, [0, 1, 2]), (0, 96, [0, 1, 2])]
}

test "length counts characters, and not bytes or graphemes" {
  names: List<Text> = ["Cafe\u{301}", "Cafes", "Caf\u{e9}", "Cafe"]
  expect query_results(Query("caf"), names, :shorter_first)
    == [(2, 96, [0, 1, 2]), (3, 96, [0, 1, 2]), (0, 96, [0, 1, 2]), (1, 96, [0, 1, 2])]
}

// Shorter first, in a search

test "a search's tie only goes to the shorter main text if that's asked for" {
  items: List<List<Text>> = [
    ["Skimmed Milk", "Acme"],
    ["Oat Milk", "Acme", "5012345678900"],
    ["Soy Milk", "Acme"],
  ]
  expect search_results(Search("milk acme"), items, :shorter_first) == [
    (1, 244, [[4, 5, 6, 7], [0, 1, 2, 3], []]),
    (2, 244, [[4, 5, 6, 7], [0, 1, 2, 3]]),
    (0, 244, [[8, 9, 10, 11], [0, 1, 2, 3]]),
  ]
  expect Search("milk acme").rank(items, texts => texts).map(found => found.index) == [0, 1, 2]
}

test "the main text's length counts, even if it's empty or has none of the words" {
  items: List<List<Text>> = [["Butter", "Acme Co"], ["Tea", "Acme Trading"], ["", "Acme Foods"]]
  expect search_results(Search("acme"), items, :shorter_first)
    == [(2, 112, [[], [0, 1, 2, 3]]), (1, 112, [[], [0, 1, 2, 3]]), (0, 112, [[], [0, 1, 2, 3]])]
}

test "a better score comes first, however long its main text is" {
  items: List<List<Text>> = [
    ["lib/json/util_test.py"],
    ["lib/json/util.py"],
    ["json/utilities_for_tests.py"],
  ]
  expect search_results(Search("util json"), items, :shorter_first) == [
    (2, 252, [[0, 1, 2, 3, 5, 6, 7, 8]]),
    (1, 248, [[4, 5, 6, 7, 9, 10, 11, 12]]),
    (0, 248, [[4, 5, 6, 7, 9, 10, 11, 12]]),
  ]
}

test "shorter first goes by the score after moving" {
  shirts: List<List<Text>> = [["Shirt Blue", "S"], ["Shirt", "M"], ["Shirt Red", "S"]]
  expect search_results(Search("shirt s"), shirts, :shorter_first)
    == [(2, 184, [range_of(5), [0]]), (0, 184, [range_of(5), [0]]), (1, 168, [range_of(5), []])]
}

test "a main text's length counts characters, and not bytes or graphemes" {
  items: List<List<Text>> = [["Cafe\u{301}"], ["Cafes"], ["Caf\u{e9}"], ["Cafe"]]
  expect indexes(search_results(Search("caf"), items, :shorter_first)) == [2, 3, 0, 1]
}
