// Which texts a query matches, and how it highlights and scores them.

import ./tests/helpers { indexes, query_results, range_of }

// Matching

test "a text matches if it has the typed characters in order" {
  expect Query("gco").matches("git checkout")
  expect not Query("ocg").matches("git checkout")
  expect not Query("gitt").matches("git")
  expect not Query("a").matches("")
}

test "a space or a symbol is a character like any other" {
  expect Query("g c").matches("git checkout") and not Query("g c").matches("gcc")
  expect Query(".*").matches("a.b*") and not Query(".*").matches("ab")
}

test "the bytes of different characters don't add up to a match" {
  // é is C3 A9, and these are C3 A3 and C2 A9.
  expect not Query("é").matches("ã©")
}

test "a query needs its words in order" {
  expect query_results(Query("milk whole"), ["Whole Milk", "Oat Milk", "Milk, Whole", "Milk Whole"])
    == [(3, 328, range_of(10)), (2, 283, [0, 1, 2, 3, 5, 6, 7, 8, 9, 10])]
}

// Highlights

fn positions(typed: Str, text: Str) -> List<Size>? { Query(typed).align(text)?.positions }

test "the best alignment is found, and not just the first" {
  expect positions("ct", "Select Current Tab") == [7, 15]
  expect positions("tab", "Toggle Sidebar Tab") == [15, 16, 17]
  expect positions("sa", "Save All") == [0, 1]
  expect positions("ba", "Save All") is none
}

test "of equally good alignments, the earliest is highlighted" {
  expect positions("an", "banana") == [1, 2]
}

test "positions count characters, and not bytes" {
  expect positions("cb", "🍮 crème brûlée") == [2, 8]
}

// Scores

fn score(typed: Str, text: Str) -> Int? { Query(typed).align(text)?.score }

test "scores follow the weights" {
  expect score("milk", "Milk") == 4 * 32 + 8
  expect score("milk", "Milk Chocolate") == 4 * 32
  expect score("milk", "Whole Milk") == 4 * 32 - 4
  expect score("milk", "Buttermilk") == 3 * 32 - 4
  expect score("mc", "Milk Chocolate") == 2 * 32 - 4 - 4
  expect score("mk", "Milk") == 32 - 4 - 2
}

test "a number's decimals earn nothing for starting a word" {
  expect score("5", each("0.5", "0,5", "1.2.5", "0.\u{301}5")) == -4
  expect score("5", each(".5", "No.5", "0. 5", "0..5")) == 28
}

test "a text matches however poor its score" {
  expect score("ab", "xa{"x".repeat(100_000)}b") == -4 - 4 - 100_000
}

test "the likeliest items come first" {
  milks: List<Text> = ["Buttermilk", "Tea", "Whole Milk", "Milk Chocolate", "Milk"]
  expect indexes(query_results(Query("milk"), milks)) == [4, 3, 2, 0]
  expect indexes(query_results(Query("of"), ["Go to Definition", "Profile", "Open File"]))
    == [2, 1, 0]
}

test "a typed decimal finds that number first" {
  expect query_results(Query("0.5"), ["Water 10.5L", "Water 0,5L", "Water 0.5L", "Water 0.75L"])
    == [(2, 92, [6, 7, 8]), (0, 60, [7, 8, 9]), (3, 55, [6, 7, 9])]
}

test "an item's whole text puts it before a longer one" (name: Text, before: Text, after: Text) {
  if not name.is_empty() {
    names = [before + name + after, name]
    expect names[indexes(query_results(Query(name), names))[0]] == name
  }
}

// An empty query

test "an empty query matches every text" (text: Text) { expect Query("").matches(text) }

test "an empty query scores nothing, even on an empty text" {
  expect Query("").align(each("", "a")) == Alignment { score: 0, positions: [] }
}

fn never_folds(_character: Char) -> Char { panic("a character was read") }

// A picker opens with an empty query, which every item matches.
test "an empty query doesn't read the texts" {
  query = Query("", :fold(never_folds))
  expect query.align("Tea") == Alignment { score: 0, positions: [] }
  expect query.rank(["Tea", "Milk"], name => name).size == 2
}

test "an empty query returns everything as given" (names: List<Text>) {
  expect indexes(query_results(Query(""), names)) == range_of(names.size)
  expect indexes(query_results(Query(""), ["b", "", "a", "b"])) == [0, 1, 2, 3]
}

test "an empty query doesn't put an empty text first" {
  expect query_results(Query(""), ["Tea", ""]) == [(0, 0, []), (1, 0, [])]
}

test "an empty query returns everything as given, even with shorter first" {
  expect query_results(Query(""), ["Milk", "", "Tea"], :shorter_first)
    == [(0, 0, []), (1, 0, []), (2, 0, [])]
}
