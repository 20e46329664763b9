// Which characters count as the same, in queries and searches.

import unicode
import ./tests/helpers { query_results, range_of, search_results }

// Queries

test "by default, only the basic Latin letters ignore case" {
  expect Query("oF").matches("Open file")
  expect not Query("é").matches("Éclair")
  expect not Query("[").matches("\{")
}

test "the exact rule tells capitals from small letters" {
  expect Query("Of", :exact).matches("Open file")
  expect not Query("of", :exact).matches("Open file")
}

test "the caller's folding applies to both the query and the text" {
  expect Query("éCL", :fold(unicode.fold_char)).matches("Éclair")
  expect Query("ΟΔΟΣ", :fold(unicode.fold_char)).matches("οδος")
}

fn same_for_all(_character: Char) -> Char { '\0' }

test "a rule that equates everything only needs the text to be long enough" {
  expect Query("x", :fold(same_for_all)).matches("a")
  expect not Query("xy", :fold(same_for_all)).matches("a")
}

test "Unicode's folding leaves out the Turkish İ, and can't make two letters of ß" {
  expect query_results(Query("istanbul", :fold(unicode.fold_char)), ["İstanbul", "Istanbul"])
    == [(1, 264, [0, 1, 2, 3, 4, 5, 6, 7])]
  expect query_results(Query("strasse", :fold(unicode.fold_char)), ["Straße", "STRASSE"])
    == [(1, 232, [0, 1, 2, 3, 4, 5, 6])]
}

test "nothing is normalized" {
  names: List<Text> = ["Cafe\u{301}", "Caf\u{e9}", "Cafe"]
  expect query_results(Query("caf\u{e9}"), names) == [(1, 136, [0, 1, 2, 3])]
  expect query_results(Query("cafe"), names) == [(2, 136, [0, 1, 2, 3]), (0, 128, [0, 1, 2, 3])]
}

// Searches

test "each word goes by the case rule" {
  expect Search("TEA é").matches(["tea é"]) and not Search("TEA É").matches(["tea é"])
  expect Search("é tea", :exact).matches(["tea é"])
    and not Search("é TEA", :exact).matches(["tea é"])
  expect Search("TEA É", :fold(unicode.fold_char)).matches(["tea é"])
}

test "a search can fold every script's case" {
  expect search_results(Search("FRAÎ crè", :fold(unicode.fold_char)), [["Crème Fraîche"]])
    == [(0, 220, [[0, 1, 2, 6, 7, 8, 9]])]
  expect search_results(Search("FRAÎ crè"), [["Crème Fraîche"]]).is_empty()
}

fn swap_space_and_dash(character: Char) -> Char {
  match character {
    ' ' => '-'
    '-' => ' '
    else => character
  }
}

test "the case rule doesn't change where words are split" {
  expect Search("b a", :fold(swap_space_and_dash)).matches(["ab"])
  expect not Search("b-a", :fold(swap_space_and_dash)).matches(["ab"])
}

fn dash_as_space(character: Char) -> Char {
  if character == '-' { ' ' } else { character }
}

test "a phrase's spaces go by the case rule" {
  search = Search("a b", :fold(dash_as_space))
  expect search.align(["a-b"]) == SearchAlignment { score: 3 * 32 + 8, positions: [[0, 1, 2]] }
  expect Search("a b", :fold(swap_space_and_dash)).align(["a b"]) == search.align(["a-b"])
}

// Punctuation

const punctuated: List<List<Text>> = [["Ben’s"], ["Fanta", "Coca Cola"], ["Coca-Cola"]]

test "punctuation has to match exactly" {
  expect search_results(Search("ben's"), punctuated).is_empty()
  expect search_results(Search("coca-cola"), punctuated) == [(2, 296, [range_of(9)])]
  expect search_results(Search("coca cola"), punctuated)
    == [(1, 280, [[], range_of(9)]), (2, 252, [[0, 1, 2, 3, 5, 6, 7, 8]])]
}

// This is the folding that README.md shows.
fn loosely(character: Char) -> Char {
  match character {
    '’' => '\''
    '-' => ' '
    else => character.lower_ascii()
  }
}

test "a caller's folding can loosen punctuation" {
  expect search_results(Search("ben's", :fold(loosely)), punctuated) == [(0, 168, [range_of(5)])]
  expect search_results(Search(each("coca-cola", "coca cola"), :fold(loosely)), punctuated)
    == [(2, 296, [range_of(9)]), (1, 280, [[], range_of(9)])]
}
