// How a search's words move off the characters that other words use.

import ./tests/helpers { aligned, range_of, search_results }

// Whether a word moves

test "a word moves to avoid another, and stays if there's no room" {
  expect aligned(each("a a", "a a a"), ["a-a"]) == (60, [[0, 2]])
}

test "a move that gains nothing isn't made" {
  expect aligned("a a", ["aa"]) == (32, [[0]])
  expect aligned("ab ab", ["abc", "a{"x".repeat(12)}b"]) == (64, [[0, 1], []])
  expect aligned("ab ab", ["abc", "a{"x".repeat(11)}b"]) == (65, [[0, 1], [0, 12]])
}

test "a repeated word favors an item that has it twice" {
  expect search_results(Search("co co"), [["Corn"], ["Coca Cola"]])
    == [(1, 124, [[0, 1, 5, 6]]), (0, 64, [[0, 1]])]
}

test "a size counts even if its letter also begins the name" {
  shirts: List<List<Text>> = [["Shirt", "M"], ["Shirt", "L"], ["Shirt", "S"]]
  expect search_results(Search(each("shirt s", "s shirt")), shirts)
    == [(2, 192, [range_of(5), [0]]), (0, 168, [range_of(5), []]), (1, 168, [range_of(5), []])]
  expect search_results(Search("b battery"), [["Battery C"], ["Battery B"]])
    == [(1, 252, [[0, 1, 2, 3, 4, 5, 6, 8]]), (0, 224, [range_of(7)])]
}

// Where it may go

test "a character that's in use still makes a gap, and no word starts after it" {
  expect aligned("ac b ac", ["ac", "aBc"]) == (72 + 12 + (32 - 5 - 16), [[0, 1], [0, 1, 2]])
}

test "moving goes by the case rule" {
  expect search_results(Search("Shirt S", :exact), [["Shirt", "s"], ["Shirt", "S"]])
    == [(1, 192, [range_of(5), [0]]), (0, 168, [range_of(5), []])]
}

fn fold_to(_character: Char, folded: Char) -> Char { folded }

test "no case rule lets a word move onto a character that's in use" {
  search = Search("a b", :fold(fold_to(_, each('\0', '-', '\u{10ffff}'))))
  expect search.align(["x", "y"]) == SearchAlignment { score: 40 + 24, positions: [[0], [0]] }
}

// One turn each

test "the shorter word moves first" {
  expect search_results(Search("shirt s"), [["Shirt", "M", "Shirts"], ["Shirt", "S", "Shirts"]])
    == [(1, 192, [range_of(5), [0], []]), (0, 184, [range_of(5), [], [0]])]
}

test "words with as many characters move in the order typed, whatever their bytes" {
  texts: List<Text> = ["aBé", "ab-", "bé-"]
  expect aligned("ab bé", texts) == (48 + 60, [[1, 2], [0, 1], []])
  expect aligned("bé ab", texts) == (64 + 48, [[0, 1], [], [0, 1]])
}

test "one turn each can miss the best arrangement" {
  // A word in each text would score 128.
  expect aligned("to to t", ["Tofu", "Tom", "Tin"]) == (80, [[0, 1], [0], []])
}

test "a word that shares nothing doesn't make room" {
  expect aligned("go go o", ["Go", "Green Onion", "Red Onion"]) == (92, [[0, 1], [6], []])
}
