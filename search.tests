import unicode

test "the words may come in any order, and from any of the texts" {
  search = Search(each("acme whole milk", "milk acme whole", "whole milk acme"))
  expect search.matches(["Whole Milk", "Acme"])
  expect not search.matches(["Whole Milk", "Zenith"])
  expect not search.matches([])
}

test "a word never runs from one text into the next" {
  expect not Search("milkacme").matches(["Milk", "Acme"])
}

test "words may overlap" { expect Search("milk ilk milk").matches(["Milk"]) }

// These are all the characters that have Unicode's White_Space property.
const white_space = "\t\n\u{b}\u{c}\r \u{85}\u{a0}\u{1680}\u{2000}\u{2001}\u{2002}\u{2003}\u{2004}"
  + "\u{2005}\u{2006}\u{2007}\u{2008}\u{2009}\u{200a}\u{2028}\u{2029}\u{202f}\u{205f}\u{3000}"

test "any white space splits words" {
  space = each(white_space.char_list())
  expect Search("{space}b{space}{space}a{space}").matches(["ab"])
}

test "an invisible character that isn't white space is part of its word" {
  other = each("\0", "\u{1f}", "\u{ad}", "\u{180e}", "\u{200b}", "\u{200d}", "\u{feff}")
  expect not Search("b{other}a").matches(["ab"])
}

fn swap_space_and_dash(character: Char) -> Char {
  match character {
    ' ' => '-'
    '-' => ' '
    else => character
  }
}

test "the case rule doesn't change where words are split" {
  expect Search("b a", :fold(swap_space_and_dash)).matches(["ab"])
  expect not Search("b-a", :fold(swap_space_and_dash)).matches(["ab"])
}

test "each word goes by the case rule" {
  expect Search("TEA é").matches(["tea é"]) and not Search("TEA É").matches(["tea é"])
  expect Search("é tea", :exact).matches(["tea é"])
    and not Search("é TEA", :exact).matches(["tea é"])
  expect Search("TEA É", :fold(unicode.fold_char)).matches(["tea é"])
}

test "with no words, any texts match" (texts: List<Text>) {
  expect Search(each("", " ", white_space)).matches(texts)
}

fn aligned(typed: Str, texts: [Text]) -> (i128, List<List<Size>>)? {
  Search(typed).align(texts).map(found => (found.score, found.positions))
}

test "the words' scores add up, and their highlights are merged" {
  expect aligned("milk whole", ["Whole Milk"]) == (124 + 160, [[0, 1, 2, 3, 4, 6, 7, 8, 9]])
  expect aligned("milk acme", ["Milk", "Acme", "123"])
    == (136 + 120, [[0, 1, 2, 3], [0, 1, 2, 3], []])
  expect aligned("milk acme", ["Milk"]) is none
}

test "a word goes to the text where it scores most, counting 16 less in any but the first" {
  expect aligned("milk", ["Buttermilk", "Milk"]) == (136 - 16, [[], [0, 1, 2, 3]])
  expect aligned("milk", ["Whole Milk", "Milk"]) == (124, [[6, 7, 8, 9], []])
  expect aligned("milk", ["", "Oat Milk", "Milk"]) == (136 - 16, [[], [], [0, 1, 2, 3]])
}

test "the earliest text wins a tie" {
  expect aligned("tea", ["", "Tea", "Tea"]) == (88, [[], [0, 1, 2], []])

  // A gap of 4 characters costs 8, which is what the other text's penalty leaves of its bonus.
  expect aligned("ab", ["axxx b", "ab"]) == (56, [[0, 5], []])
  expect aligned("ab", ["axxxx b", "ab"]) == (56, [[], [0, 1]])
}

test "each further use of a character costs 32" {
  expect aligned("co co", ["Corn"]) == (2 * 64 - 2 * 32, [[0, 1]])
  expect aligned("co c cor", ["Corn"]) == (64 + 32 + 96 - 3 * 32, [[0, 1, 2]])
}

test "the same position in two texts isn't an overlap" {
  expect aligned("a b", ["ax", "bx"]) == (32 + 16, [[0], [0]])
}

test "a word moves to avoid another, and stays if there's no room" {
  expect aligned(each("a a", "a a a"), ["a-a"]) == (60, [[0, 2]])
}

test "a move that gains nothing isn't made" {
  expect aligned("a a", ["aa"]) == (32, [[0]])
  expect aligned("ab ab", ["abc", "a{"x".repeat(12)}b"]) == (64, [[0, 1], []])
  expect aligned("ab ab", ["abc", "a{"x".repeat(11)}b"]) == (65, [[0, 1], [0, 12]])
}

test "words with as many characters move in the order typed, whatever their bytes" {
  texts: List<Text> = ["aBé", "ab-", "bé-"]
  expect aligned("ab bé", texts) == (48 + 60, [[1, 2], [0, 1], []])
  expect aligned("bé ab", texts) == (64 + 48, [[0, 1], [], [0, 1]])
}

test "a character that's in use still makes a gap, and no word starts after it" {
  expect aligned("ac b ac", ["ac", "aBc"]) == (72 + 12 + (32 - 5 - 16), [[0, 1], [0, 1, 2]])
}

fn fold_to(_character: Char, folded: Char) -> Char { folded }

test "no case rule lets a word move onto a character that's in use" {
  search = Search("a b", :fold(fold_to(_, each('\0', '-', '\u{10ffff}'))))
  expect search.align(["x", "y"]) == SearchAlignment { score: 40 + 24, positions: [[0], [0]] }
}

test "a search matches however poor its score" {
  expect aligned("ab ab", ["xa{"x".repeat(100_000)}b"]) == (2 * -100_008 - 64, [[1, 100_002]])
}

test "with no words, each text has an empty list" (texts: List<Text>) {
  expect aligned(" ", texts) == (0, List.filled(texts.size, List<Size>()))
}

test "words in the order typed are scored as a phrase, with its spaces" {
  typed = each("oat milk", " oat\t\u{3000}milk ")
  expect aligned(typed, ["Oat Milk"]) == (8 * 32 + 8, [range_of(8)])
  expect aligned(typed, ["Drink", "Oat Milk"]) == (8 * 32 + 8 - 16, [[], range_of(8)])
}

fn range_of(size: Size) -> List<Size> { List.filled_by(size, at => at) }

test "a phrase is used if it scores at least as much as the words do apart" {
  // Apart, they score 32 + 28. The phrase scores 96 - 4, less its gap's length.
  expect aligned("a b", ["a {"-".repeat(32)}b"]) == (60, [[0, 1, 34]])
  expect aligned("a b", ["a {"-".repeat(33)}b"]) == (60, [[0, 35]])
}

test "a phrase never runs from one text into the next" {
  expect aligned("a b", ["a ", "b"]) == (32 + 24, [[0], [0]])
}

test "a phrase's spaces go by the case rule" {
  search = Search("a b", :fold(dash_as_space))
  expect search.align(["a-b"]) == SearchAlignment { score: 3 * 32 + 8, positions: [[0, 1, 2]] }
  expect Search("a b", :fold(swap_space_and_dash)).align(["a b"]) == search.align(["a-b"])
}

fn dash_as_space(character: Char) -> Char {
  if character == '-' { ' ' } else { character }
}

// Each result's index, score and positions.
fn results(search: Search, items: [List<Text>]) -> List<(Size, i128, List<List<Size>>)> {
  search.rank(items, texts => texts).map(found => (found.index, found.score, found.positions))
}

test "the words' order only affects the score" {
  typed = each("milk whole", "  milk\t\u{3000}whole ")
  expect results(Search(typed), [["Whole Milk"], ["Oat Milk"], ["Milk, Whole"], ["Milk Whole"]])
    == [
      (3, 328, [range_of(10)]),
      (0, 284, [[0, 1, 2, 3, 4, 6, 7, 8, 9]]),
      (2, 284, [[0, 1, 2, 3, 6, 7, 8, 9, 10]]),
    ]
}

test "a query still needs its words in order" {
  names: List<Text> = ["Whole Milk", "Oat Milk", "Milk, Whole", "Milk Whole"]
  expect Query("milk whole").rank(names, name => name).map(found => (found.index, found.score))
    == [(3, 328), (2, 283)]
}

test "a brand and a name may be kept apart" {
  items: List<List<Text>> = [["Whole Milk", "Acme"], ["Milk", "Zenith"], ["Acme Milk"], []]
  expect results(Search("acme milk"), items)
    == [(2, 296, [range_of(9)]), (0, 244, [[6, 7, 8, 9], [0, 1, 2, 3]])]
  expect results(Search("milkacme"), items).is_empty()
}

test "a good match in another text beats a poor one in the main text" {
  items: List<List<Text>> = [
    ["Buttermilk"],
    ["Butter", "Milk"],
    ["Whole Milk", "Milk"],
    ["Buttermilk", "Milk", "Milk"],
  ]
  expect results(Search("milk"), items) == [
    (2, 124, [[6, 7, 8, 9], []]),
    (1, 120, [[], [0, 1, 2, 3]]),
    (3, 120, [[], [0, 1, 2, 3], []]),
    (0, 92, [[6, 7, 8, 9]]),
  ]
}

test "a repeated word favors an item that has it twice" {
  expect results(Search("co co"), [["Corn"], ["Coca Cola"]])
    == [(1, 124, [[0, 1, 5, 6]]), (0, 64, [[0, 1]])]
}

test "a size counts even if its letter also begins the name" {
  shirts: List<List<Text>> = [["Shirt", "M"], ["Shirt", "L"], ["Shirt", "S"]]
  expect results(Search(each("shirt s", "s shirt")), shirts)
    == [(2, 192, [range_of(5), [0]]), (0, 168, [range_of(5), []]), (1, 168, [range_of(5), []])]
  expect results(Search("b battery"), [["Battery C"], ["Battery B"]])
    == [(1, 252, [[0, 1, 2, 3, 4, 5, 6, 8]]), (0, 224, [range_of(7)])]
}

test "the shorter word moves first" {
  expect results(Search("shirt s"), [["Shirt", "M", "Shirts"], ["Shirt", "S", "Shirts"]])
    == [(1, 192, [range_of(5), [0], []]), (0, 184, [range_of(5), [], [0]])]
}

test "moving goes by the case rule" {
  expect results(Search("Shirt S", :exact), [["Shirt", "s"], ["Shirt", "S"]])
    == [(1, 192, [range_of(5), [0]]), (0, 168, [range_of(5), []])]
}

test "one turn each can miss the best arrangement" {
  // A word in each text would score 128.
  expect aligned("to to t", ["Tofu", "Tom", "Tin"]) == (80, [[0, 1], [0], []])
}

test "a word that shares nothing doesn't make room" {
  expect aligned("go go o", ["Go", "Green Onion", "Red Onion"]) == (92, [[0, 1], [6], []])
}

test "scores below zero are ranked like any others" {
  expect results(Search("o f"), [["Go", "Self"], ["Profile"], ["Stop", "Half"]])
    == [(1, -8, [[2, 3]]), (0, -24, [[1], [3]]), (2, -24, [[2], [3]])]
}

test "a path's parts may be typed in any order" {
  expect results(Search("util json"), [["json/util.py"], ["util/json.py"], ["json/tool.py"]])
    == [(0, 252, [[0, 1, 2, 3, 5, 6, 7, 8]]), (1, 252, [[0, 1, 2, 3, 5, 6, 7, 8]])]
}

test "with no words, every item comes back as given" {
  expect results(Search(each("", " ")), [["Tea", "Acme"], [], [""]])
    == [(0, 0, [[], []]), (1, 0, []), (2, 0, [[]])]
}

test "a search can fold every script's case" {
  expect results(Search("FRAÎ crè", :fold(unicode.fold_char)), [["Crème Fraîche"]])
    == [(0, 220, [[0, 1, 2, 6, 7, 8, 9]])]
  expect results(Search("FRAÎ crè"), [["Crème Fraîche"]]).is_empty()
}

test "odd white space in a main text earns it no place, even if that was typed" {
  expect results(Search("a  b"), [["a  b"], ["a b c"]])
    == [(1, 96, [[0, 1, 2]]), (0, 91, [[0, 1, 3]])]
}

test "a code that's typed in full can lose to part of a name" {
  expect results(Search("1234"), [["Tea", "1234"], ["12340 Bolt", "8"]])
    == [(1, 128, [range_of(4), []]), (0, 120, [[], range_of(4)])]
}

test "ending a word earns nothing" {
  expect results(Search("ham"), [["Smoked Ham"], ["Hamster Food"]])
    == [(1, 96, [[0, 1, 2]]), (0, 92, [[7, 8, 9]])]
}

fn scores(search: Search, items: [List<Text>]) -> List<(Size, i128)> {
  results(search, items).map(((index, score, _)) => (index, score))
}

const punctuated: List<List<Text>> = [["Ben’s"], ["Fanta", "Coca Cola"], ["Coca-Cola"]]

test "punctuation has to match exactly" {
  expect scores(Search("ben's"), punctuated).is_empty()
  expect scores(Search("coca-cola"), punctuated) == [(2, 296)]
  expect scores(Search("coca cola"), punctuated) == [(1, 280), (2, 252)]
}

// This is the folding that README.md shows.
fn loosely(character: Char) -> Char {
  match character {
    '’' => '\''
    '-' => ' '
    else => character.lower_ascii()
  }
}

test "a caller's folding can loosen punctuation" {
  expect scores(Search("ben's", :fold(loosely)), punctuated) == [(0, 168)]
  expect scores(Search(each("coca-cola", "coca cola"), :fold(loosely)), punctuated)
    == [(2, 296), (1, 280)]
}

test "five litres come before half a litre" {
  expect results(Search("water 5l"), [["Water 0.5L"], ["Water 1,5L"], ["Water Still 5L"]]) == [
    (2, 246, [[0, 1, 2, 3, 4, 5, 12, 13]]),
    (0, 218, [[0, 1, 2, 3, 4, 5, 8, 9]]),
    (1, 218, [[0, 1, 2, 3, 4, 5, 8, 9]]),
  ]
}

test "a search's ties keep their order in a long list" {
  numbers = range_of(3000)
  matches = Search("tea").rank(numbers, n => if n % 3 == 0 { ["", "tea"] } else { ["tea"] })
  expect matches.map(found => found.index)
    == numbers.filter(n => n % 3 != 0) + numbers.filter(n => n % 3 == 0)
}

fn only_folds_spaces(character: Char) -> Char {
  if character.is_space() { character } else { panic("a character was read") }
}

test "a search with no words doesn't read the texts" {
  expect results(Search(" ", :fold(only_folds_spaces)), [["Tea", "Acme"]]) == [(0, 0, [[], []])]
}

// It's unique, so a search can't have copied it.
unique type Grocery { name: Text, brand: Text, code: Int }

test "items may be of any type, and their texts are asked for once" {
  groceries = [
    Grocery { name: "Rice", brand: "Acme", code: 41 },
    Grocery { name: "Tea", brand: "Acme", code: 42 },
  ]

  var asked = List<Int>()
  matches = Search("42 acme tea").rank(groceries, grocery => {
    asked.push(grocery.code)
    [grocery.name, grocery.brand, "{grocery.code}"]
  })

  expect asked == [41, 42]
  expect matches.size == 1 and matches[0].item.name == "Tea" and matches[0].index == 1
}

fn shorter_results(search: Search, items: [List<Text>]) -> List<(Size, i128, List<List<Size>>)> {
  matches = search.rank(items, texts => texts, :shorter_first)
  matches.map(found => (found.index, found.score, found.positions))
}

test "a search's tie only goes to the shorter main text if that's asked for" {
  items: List<List<Text>> = [
    ["Skimmed Milk", "Acme"],
    ["Oat Milk", "Acme", "5012345678900"],
    ["Soy Milk", "Acme"],
  ]
  expect shorter_results(Search("milk acme"), items) == [
    (1, 244, [[4, 5, 6, 7], [0, 1, 2, 3], []]),
    (2, 244, [[4, 5, 6, 7], [0, 1, 2, 3]]),
    (0, 244, [[8, 9, 10, 11], [0, 1, 2, 3]]),
  ]
  expect results(Search("milk acme"), items).map(((index, _, _)) => index) == [0, 1, 2]
}

test "the main text's length counts, even if it's empty or has none of the words" {
  items: List<List<Text>> = [["Butter", "Acme Co"], ["Tea", "Acme Trading"], ["", "Acme Foods"]]
  expect shorter_results(Search("acme"), items)
    == [(2, 112, [[], [0, 1, 2, 3]]), (1, 112, [[], [0, 1, 2, 3]]), (0, 112, [[], [0, 1, 2, 3]])]
}

test "a better score comes first, however long its main text is" {
  items: List<List<Text>> = [
    ["lib/json/util_test.py"],
    ["lib/json/util.py"],
    ["json/utilities_for_tests.py"],
  ]
  expect shorter_results(Search("util json"), items).map(((index, score, _)) => (index, score))
    == [(2, 252), (1, 248), (0, 248)]
}

test "shorter first goes by the score after moving" {
  shirts: List<List<Text>> = [["Shirt Blue", "S"], ["Shirt", "M"], ["Shirt Red", "S"]]
  expect shorter_results(Search("shirt s"), shirts)
    == [(2, 184, [range_of(5), [0]]), (0, 184, [range_of(5), [0]]), (1, 168, [range_of(5), []])]
}

test "a main text's length counts characters, and not bytes or graphemes" {
  items: List<List<Text>> = [["Cafe\u{301}"], ["Cafes"], ["Caf\u{e9}"], ["Cafe"]]
  expect shorter_results(Search("caf"), items).map(((index, _, _)) => index) == [2, 3, 0, 1]
}

test "with no words, every item comes back as given, even with shorter first" {
  expect shorter_results(Search(each("", " ")), [["Tea", "Acme"], [], [""]])
    == [(0, 0, [[], []]), (1, 0, []), (2, 0, [[]])]
}

test "shorter first asks for each item's texts once, and passes over an item that has none" {
  var asked = List<Int>()
  matches = Search("1 item").rank([100, 0, 10], number => {
    asked.push(number)
    if number == 0 { [] } else { ["{number}", "Item"] }
  }, :shorter_first)

  expect asked == [100, 0, 10]
  expect matches.map(found => found.index) == [2, 0]
}
