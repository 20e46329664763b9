import unicode

test "the words may come in any order, and from any of the texts" {
  search = Search(each("acme whole milk", "milk acme whole", "whole milk acme"))
  expect search.matches(["Whole Milk", "Acme"])
  expect not search.matches(["Whole Milk", "Zenith"])
  expect not search.matches([])
}

test "a word never runs from one text into the next" {
  expect not Search("milkacme").matches(["Milk", "Acme"])
}

test "words may overlap" { expect Search("milk ilk milk").matches(["Milk"]) }

// These are all the characters that have Unicode's White_Space property.
const white_space = "\t\n\u{b}\u{c}\r \u{85}\u{a0}\u{1680}\u{2000}\u{2001}\u{2002}\u{2003}\u{2004}"
  + "\u{2005}\u{2006}\u{2007}\u{2008}\u{2009}\u{200a}\u{2028}\u{2029}\u{202f}\u{205f}\u{3000}"

test "any white space splits words" {
  space = each(white_space.char_list())
  expect Search("{space}b{space}{space}a{space}").matches(["ab"])
}

test "an invisible character that isn't white space is part of its word" {
  other = each("\0", "\u{1f}", "\u{ad}", "\u{180e}", "\u{200b}", "\u{200d}", "\u{feff}")
  expect not Search("b{other}a").matches(["ab"])
}

fn swap_space_and_dash(character: Char) -> Char {
  match character {
    ' ' => '-'
    '-' => ' '
    else => character
  }
}

test "the case rule doesn't change where words are split" {
  expect Search("b a", :fold(swap_space_and_dash)).matches(["ab"])
  expect not Search("b-a", :fold(swap_space_and_dash)).matches(["ab"])
}

test "each word goes by the case rule" {
  expect Search("TEA é").matches(["tea é"]) and not Search("TEA É").matches(["tea é"])
  expect Search("é tea", :exact).matches(["tea é"])
    and not Search("é TEA", :exact).matches(["tea é"])
  expect Search("TEA É", :fold(unicode.fold_char)).matches(["tea é"])
}

test "with no words, any texts match" (texts: List<Text>) {
  expect Search(each("", " ", white_space)).matches(texts)
}

fn aligned(typed: Str, texts: [Text]) -> (i128, List<List<Size>>)? {
  Search(typed).align(texts).map(found => (found.score, found.positions))
}

test "the words' scores add up, and their highlights are merged" {
  expect aligned("milk whole", ["Whole Milk"]) == (124 + 160, [[0, 1, 2, 3, 4, 6, 7, 8, 9]])
  expect aligned("milk acme", ["Milk", "Acme", "123"])
    == (136 + 120, [[0, 1, 2, 3], [0, 1, 2, 3], []])
  expect aligned("milk acme", ["Milk"]) is none
}

test "a word goes to the text where it scores most, counting 16 less in any but the first" {
  expect aligned("milk", ["Buttermilk", "Milk"]) == (136 - 16, [[], [0, 1, 2, 3]])
  expect aligned("milk", ["Whole Milk", "Milk"]) == (124, [[6, 7, 8, 9], []])
  expect aligned("milk", ["", "Oat Milk", "Milk"]) == (136 - 16, [[], [], [0, 1, 2, 3]])
}

test "the earliest text wins a tie" {
  expect aligned("tea", ["", "Tea", "Tea"]) == (88, [[], [0, 1, 2], []])

  // A gap of 4 characters costs 8, which is what the other text's penalty leaves of its bonus.
  expect aligned("ab", ["axxx b", "ab"]) == (56, [[0, 5], []])
  expect aligned("ab", ["axxxx b", "ab"]) == (56, [[], [0, 1]])
}

test "each further use of a character costs 32" {
  expect aligned("co co", ["Corn"]) == (2 * 64 - 2 * 32, [[0, 1]])
  expect aligned("co c cor", ["Corn"]) == (64 + 32 + 96 - 3 * 32, [[0, 1, 2]])
}

test "the same position in two texts isn't an overlap" {
  expect aligned("a b", ["ax", "bx"]) == (32 + 16, [[0], [0]])
}

test "a word doesn't move to avoid another" { expect aligned("a a", ["a-a"]) == (32, [[0]]) }

test "a search matches however poor its score" {
  expect aligned("ab ab", ["xa{"x".repeat(100_000)}b"]) == (2 * -100_008 - 64, [[1, 100_002]])
}

test "with no words, each text has an empty list" (texts: List<Text>) {
  expect aligned(" ", texts) == (0, List.filled(texts.size, List<Size>()))
}

test "words in the order typed are scored as a phrase, with its spaces" {
  typed = each("oat milk", " oat\t\u{3000}milk ")
  expect aligned(typed, ["Oat Milk"]) == (8 * 32 + 8, [range_of(8)])
  expect aligned(typed, ["Drink", "Oat Milk"]) == (8 * 32 + 8 - 16, [[], range_of(8)])
}

fn range_of(size: Size) -> List<Size> { List.filled_by(size, at => at) }

test "a phrase is used if it scores at least as much as the words do apart" {
  // Apart, they score 32 + 28. The phrase scores 96 - 4, less its gap's length.
  expect aligned("a b", ["a {"-".repeat(32)}b"]) == (60, [[0, 1, 34]])
  expect aligned("a b", ["a {"-".repeat(33)}b"]) == (60, [[0, 35]])
}

test "a phrase never runs from one text into the next" {
  expect aligned("a b", ["a ", "b"]) == (32 + 24, [[0], [0]])
}

test "a phrase's spaces go by the case rule" {
  search = Search("a b", :fold(dash_as_space))
  expect search.align(["a-b"]) == SearchAlignment { score: 3 * 32 + 8, positions: [[0, 1, 2]] }
  expect Search("a b", :fold(swap_space_and_dash)).align(["a b"]) == search.align(["a-b"])
}

fn dash_as_space(character: Char) -> Char {
  if character == '-' { ' ' } else { character }
}
