// Which items a search finds, and how it scores them. moving.tests has the words that move.

import ./tests/helpers { aligned, range_of, search_results }

// Matching

test "the words may come in any order, and from any of the texts" {
  search = Search(each("acme whole milk", "milk acme whole", "whole milk acme"))
  expect search.matches(["Whole Milk", "Acme"])
  expect not search.matches(["Whole Milk", "Zenith"])
  expect not search.matches([])
}

test "a word never runs from one text into the next" {
  expect not Search("milkacme").matches(["Milk", "Acme"])
}

test "words may overlap" { expect Search("milk ilk milk").matches(["Milk"]) }

test "a brand and a name may be kept apart" {
  items: List<List<Text>> = [["Whole Milk", "Acme"], ["Milk", "Zenith"], ["Acme Milk"], []]
  expect search_results(Search("acme milk"), items)
    == [(2, 296, [range_of(9)]), (0, 244, [[6, 7, 8, 9], [0, 1, 2, 3]])]
  expect search_results(Search("milkacme"), items).is_empty()
}

// Splitting into words

// These are all the characters that have Unicode's White_Space property.
const white_space = "\t\n\u{b}\u{c}\r \u{85}\u{a0}\u{1680}\u{2000}\u{2001}\u{2002}\u{2003}\u{2004}"
  + "\u{2005}\u{2006}\u{2007}\u{2008}\u{2009}\u{200a}\u{2028}\u{2029}\u{202f}\u{205f}\u{3000}"

test "any white space splits words" {
  space = each(white_space.char_list())
  expect Search("{space}b{space}{space}a{space}").matches(["ab"])
}

test "an invisible character that isn't white space is part of its word" {
  other = each("\0", "\u{1f}", "\u{ad}", "\u{180e}", "\u{200b}", "\u{200d}", "\u{feff}")
  expect not Search("b{other}a").matches(["ab"])
}

test "odd white space in a main text earns it no place, even if that was typed" {
  expect search_results(Search("a  b"), [["a  b"], ["a b c"]])
    == [(1, 96, [[0, 1, 2]]), (0, 91, [[0, 1, 3]])]
}

// Placing each word

test "a word goes to the text where it scores most, counting 16 less in any but the first" {
  expect aligned("milk", ["Buttermilk", "Milk"]) == (136 - 16, [[], [0, 1, 2, 3]])
  expect aligned("milk", ["Whole Milk", "Milk"]) == (124, [[6, 7, 8, 9], []])
  expect aligned("milk", ["", "Oat Milk", "Milk"]) == (136 - 16, [[], [], [0, 1, 2, 3]])
}

test "the earliest text wins a tie" {
  expect aligned("tea", ["", "Tea", "Tea"]) == (88, [[], [0, 1, 2], []])

  // A gap of 4 characters costs 8, which is what the other text's penalty leaves of its bonus.
  expect aligned("ab", ["axxx b", "ab"]) == (56, [[0, 5], []])
  expect aligned("ab", ["axxxx b", "ab"]) == (56, [[], [0, 1]])
}

test "a good match in another text beats a poor one in the main text" {
  items: List<List<Text>> = [
    ["Buttermilk"],
    ["Butter", "Milk"],
    ["Whole Milk", "Milk"],
    ["Buttermilk", "Milk", "Milk"],
  ]
  expect search_results(Search("milk"), items) == [
    (2, 124, [[6, 7, 8, 9], []]),
    (1, 120, [[], [0, 1, 2, 3]]),
    (3, 120, [[], [0, 1, 2, 3], []]),
    (0, 92, [[6, 7, 8, 9]]),
  ]
}

test "a code that's typed in full can lose to part of a name" {
  expect search_results(Search("1234"), [["Tea", "1234"], ["12340 Bolt", "8"]])
    == [(1, 128, [range_of(4), []]), (0, 120, [[], range_of(4)])]
}

test "ending a word earns nothing" {
  expect search_results(Search("ham"), [["Smoked Ham"], ["Hamster Food"]])
    == [(1, 96, [[0, 1, 2]]), (0, 92, [[7, 8, 9]])]
}

test "five litres come before half a litre" {
  expect search_results(Search("water 5l"), [["Water 0.5L"], ["Water 1,5L"], ["Water Still 5L"]])
    == [
      (2, 246, [[0, 1, 2, 3, 4, 5, 12, 13]]),
      (0, 218, [[0, 1, 2, 3, 4, 5, 8, 9]]),
      (1, 218, [[0, 1, 2, 3, 4, 5, 8, 9]]),
    ]
}

// The total

test "the words' scores add up, and their highlights are merged" {
  expect aligned("milk whole", ["Whole Milk"]) == (124 + 160, [[0, 1, 2, 3, 4, 6, 7, 8, 9]])
  expect aligned("milk acme", ["Milk", "Acme", "123"])
    == (136 + 120, [[0, 1, 2, 3], [0, 1, 2, 3], []])
  expect aligned("milk acme", ["Milk"]) is none
}

test "each further use of a character costs 32" {
  expect aligned("co co", ["Corn"]) == (2 * 64 - 2 * 32, [[0, 1]])
  expect aligned("co c cor", ["Corn"]) == (64 + 32 + 96 - 3 * 32, [[0, 1, 2]])
}

test "the same position in two texts isn't an overlap" {
  expect aligned("a b", ["ax", "bx"]) == (32 + 16, [[0], [0]])
}

test "a search matches however poor its score" {
  expect aligned("ab ab", ["xa{"x".repeat(100_000)}b"]) == (2 * -100_008 - 64, [[1, 100_002]])
}

test "the words' order only affects the score" {
  typed = each("milk whole", "  milk\t\u{3000}whole ")
  expect search_results(Search(typed), [
    ["Whole Milk"],
    ["Oat Milk"],
    ["Milk, Whole"],
    ["Milk Whole"],
  ])
    == [
      (3, 328, [range_of(10)]),
      (0, 284, [[0, 1, 2, 3, 4, 6, 7, 8, 9]]),
      (2, 284, [[0, 1, 2, 3, 6, 7, 8, 9, 10]]),
    ]
}

test "a path's parts may be typed in any order" {
  expect search_results(Search("util json"), [["json/util.py"], ["util/json.py"], ["json/tool.py"]])
    == [(0, 252, [[0, 1, 2, 3, 5, 6, 7, 8]]), (1, 252, [[0, 1, 2, 3, 5, 6, 7, 8]])]
}

// Phrases

test "words in the order typed are scored as a phrase, with its spaces" {
  typed = each("oat milk", " oat\t\u{3000}milk ")
  expect aligned(typed, ["Oat Milk"]) == (8 * 32 + 8, [range_of(8)])
  expect aligned(typed, ["Drink", "Oat Milk"]) == (8 * 32 + 8 - 16, [[], range_of(8)])
}

test "a phrase is used if it scores at least as much as the words do apart" {
  // Apart, they score 32 + 28. The phrase scores 96 - 4, less its gap's length.
  expect aligned("a b", ["a {"-".repeat(32)}b"]) == (60, [[0, 1, 34]])
  expect aligned("a b", ["a {"-".repeat(33)}b"]) == (60, [[0, 35]])
}

test "a phrase never runs from one text into the next" {
  expect aligned("a b", ["a ", "b"]) == (32 + 24, [[0], [0]])
}

// No words

test "with no words, any texts match" (texts: List<Text>) {
  expect Search(each("", " ", white_space)).matches(texts)
}

test "with no words, each text has an empty list" (texts: List<Text>) {
  expect aligned(" ", texts) == (0, List.filled(texts.size, List<Size>()))
}

fn only_folds_spaces(character: Char) -> Char {
  if character.is_space() { character } else { panic("a character was read") }
}

test "a search with no words doesn't read the texts" {
  expect search_results(Search(" ", :fold(only_folds_spaces)), [["Tea", "Acme"]])
    == [(0, 0, [[], []])]
}

test "with no words, every item comes back as given" {
  expect search_results(Search(each("", " ")), [["Tea", "Acme"], [], [""]])
    == [(0, 0, [[], []]), (1, 0, []), (2, 0, [[]])]
}

test "with no words, every item comes back as given, even with shorter first" {
  expect search_results(Search(each("", " ")), [["Tea", "Acme"], [], [""]], :shorter_first)
    == [(0, 0, [[], []]), (1, 0, []), (2, 0, [[]])]
}
