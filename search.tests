import unicode

test "the words may come in any order, and from any of the texts" {
  search = Search(each("acme whole milk", "milk acme whole", "whole milk acme"))
  expect search.matches(["Whole Milk", "Acme"])
  expect not search.matches(["Whole Milk", "Zenith"])
  expect not search.matches([])
}

test "a word never runs from one text into the next" {
  expect not Search("milkacme").matches(["Milk", "Acme"])
}

test "words may overlap" { expect Search("milk ilk milk").matches(["Milk"]) }

// These are all the characters that have Unicode's White_Space property.
const white_space = "\t\n\u{b}\u{c}\r \u{85}\u{a0}\u{1680}\u{2000}\u{2001}\u{2002}\u{2003}\u{2004}"
  + "\u{2005}\u{2006}\u{2007}\u{2008}\u{2009}\u{200a}\u{2028}\u{2029}\u{202f}\u{205f}\u{3000}"

test "any white space splits words" {
  space = each(white_space.char_list())
  expect Search("{space}b{space}{space}a{space}").matches(["ab"])
}

test "an invisible character that isn't white space is part of its word" {
  other = each("\0", "\u{1f}", "\u{ad}", "\u{180e}", "\u{200b}", "\u{200d}", "\u{feff}")
  expect not Search("b{other}a").matches(["ab"])
}

fn swap_space_and_dash(character: Char) -> Char {
  match character {
    ' ' => '-'
    '-' => ' '
    else => character
  }
}

test "the case rule doesn't change where words are split" {
  expect Search("b a", :fold(swap_space_and_dash)).matches(["ab"])
  expect not Search("b-a", :fold(swap_space_and_dash)).matches(["ab"])
}

test "each word goes by the case rule" {
  expect Search("TEA é").matches(["tea é"]) and not Search("TEA É").matches(["tea é"])
  expect Search("é tea", :exact).matches(["tea é"])
    and not Search("é TEA", :exact).matches(["tea é"])
  expect Search("TEA É", :fold(unicode.fold_char)).matches(["tea é"])
}

test "with no words, any texts match" (texts: List<Text>) {
  expect Search(each("", " ", white_space)).matches(texts)
}
