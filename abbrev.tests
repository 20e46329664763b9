import unicode

test "a text matches if it has the typed characters in order" {
  expect Query("gco").matches("git checkout")
  expect not Query("ocg").matches("git checkout")
  expect not Query("gitt").matches("git")
  expect not Query("a").matches("")
}

test "a space or a symbol is a character like any other" {
  expect Query("g c").matches("git checkout") and not Query("g c").matches("gcc")
  expect Query(".*").matches("a.b*") and not Query(".*").matches("ab")
}

test "an empty query matches every text" (text: Text) { expect Query("").matches(text) }

test "by default, only the basic Latin letters ignore case" {
  expect Query("oF").matches("Open file")
  expect not Query("é").matches("Éclair")
  expect not Query("[").matches("\{")
}

test "the exact rule tells capitals from small letters" {
  expect Query("Of", :exact).matches("Open file")
  expect not Query("of", :exact).matches("Open file")
}

test "the caller's folding applies to both the query and the text" {
  expect Query("éCL", :fold(unicode.fold_char)).matches("Éclair")
  expect Query("ΟΔΟΣ", :fold(unicode.fold_char)).matches("οδος")
}

fn same_for_all(_character: Char) -> Char { '\0' }

test "a rule that equates everything only needs the text to be long enough" {
  expect Query("x", :fold(same_for_all)).matches("a")
  expect not Query("xy", :fold(same_for_all)).matches("a")
}

test "the bytes of different characters don't add up to a match" {
  // é is C3 A9, and these are C3 A3 and C2 A9.
  expect not Query("é").matches("ã©")
}

fn positions(typed: Str, text: Str) -> List<Size>? { Query(typed).align(text)?.positions }
fn score(typed: Str, text: Str) -> Int? { Query(typed).align(text)?.score }

test "the best alignment is found, and not just the first" {
  expect positions("ct", "Select Current Tab") == [7, 15]
  expect positions("tab", "Toggle Sidebar Tab") == [15, 16, 17]
  expect positions("sa", "Save All") == [0, 1]
  expect positions("ba", "Save All") is none
}

test "of equally good alignments, the earliest is highlighted" {
  expect positions("an", "banana") == [1, 2]
}

test "positions count characters, and not bytes" {
  expect positions("cb", "🍮 crème brûlée") == [2, 8]
}

test "scores follow the weights" {
  expect score("milk", "Milk") == 4 * 32 + 8
  expect score("milk", "Milk Chocolate") == 4 * 32
  expect score("milk", "Whole Milk") == 4 * 32 - 4
  expect score("milk", "Buttermilk") == 3 * 32 - 4
  expect score("mc", "Milk Chocolate") == 2 * 32 - 4 - 4
  expect score("mk", "Milk") == 32 - 4 - 2
}

test "a number's decimals earn nothing for starting a word" {
  expect score("5", each("0.5", "0,5", "1.2.5", "0.\u{301}5")) == -4
  expect score("5", each(".5", "No.5", "0. 5", "0..5")) == 28
}

test "a text matches however poor its score" {
  expect score("ab", "xa{"x".repeat(100_000)}b") == -4 - 4 - 100_000
}

test "an empty query scores nothing, even on an empty text" {
  expect Query("").align(each("", "a")) == Alignment { score: 0, positions: [] }
}

fn never_folds(_character: Char) -> Char { panic("a character was read") }

// A picker opens with an empty query, which every item matches.
test "an empty query doesn't read the texts" {
  query = Query("", :fold(never_folds))
  expect query.align("Tea") == Alignment { score: 0, positions: [] }
  expect query.rank(["Tea", "Milk"], name => name).size == 2
}

fn ranked(typed: Str, names: [Text]) -> List<Text> {
  Query(typed).rank(names, name => name).map(found => found.item)
}

test "the likeliest items come first" {
  expect ranked("milk", ["Buttermilk", "Tea", "Whole Milk", "Milk Chocolate", "Milk"])
    == ["Milk", "Milk Chocolate", "Whole Milk", "Buttermilk"]
  expect ranked("of", ["Go to Definition", "Profile", "Open File"])
    == ["Open File", "Profile", "Go to Definition"]
}

// Each result's index, score and positions.
fn results(query: Query, names: [Text]) -> List<(Size, Int, List<Size>)> {
  query.rank(names, name => name).map(found => (found.index, found.score, found.positions))
}

test "a typed decimal finds that number first" {
  expect results(Query("0.5"), ["Water 10.5L", "Water 0,5L", "Water 0.5L", "Water 0.75L"])
    == [(2, 92, [6, 7, 8]), (0, 60, [7, 8, 9]), (3, 55, [6, 7, 9])]
}

test "Unicode's folding leaves out the Turkish İ, and can't make two letters of ß" {
  expect results(Query("istanbul", :fold(unicode.fold_char)), ["İstanbul", "Istanbul"])
    == [(1, 264, [0, 1, 2, 3, 4, 5, 6, 7])]
  expect results(Query("strasse", :fold(unicode.fold_char)), ["Straße", "STRASSE"])
    == [(1, 232, [0, 1, 2, 3, 4, 5, 6])]
}

test "nothing is normalized" {
  names: List<Text> = ["Cafe\u{301}", "Caf\u{e9}", "Cafe"]
  expect results(Query("caf\u{e9}"), names) == [(1, 136, [0, 1, 2, 3])]
  expect results(Query("cafe"), names) == [(2, 136, [0, 1, 2, 3]), (0, 128, [0, 1, 2, 3])]
}

test "an empty query returns everything as given" (names: List<Text>) {
  expect ranked("", names) == names
  expect ranked("", ["b", "", "a", "b"]) == ["b", "", "a", "b"]
}

test "an empty query doesn't put an empty text first" {
  matches = Query("").rank(["Tea", ""], name => name)
  expect matches.map(found => (found.index, found.score)) == [(0, 0), (1, 0)]
}

test "ties keep their order in a long list" {
  names = List.filled_by(3000, n => if n % 3 == 0 { "a tea {9999 - n}" } else { "tea {9999 - n}" })
  expect ranked("tea", names)
    == names.filter(name => name.starts_with("tea")) + names.filter(name => name.starts_with("a"))
}

test "an item's whole text puts it before a longer one" (name: Text, before: Text, after: Text) {
  if not name.is_empty() {
    expect ranked(name, [before + name + after, name])[0] == name
  }
}

// It's unique, so ranking can't have copied it.
unique type Product { brand: Text, name: Text }

test "items may be of any type, and their text may be worked out" {
  products = [Product { brand: "Acme", name: "Rice" }, Product { brand: "Acme", name: "Tea" }]
  matches = Query("at").rank(products, product => "{product.brand} {product.name}")
  expect matches.size == 1
  expect matches[0].item.name == "Tea" and matches[0].index == 1 and matches[0].positions == [0, 5]
}

test "each item's text is asked for once" {
  var asked = List<Int>()
  _ = Query("1").rank([21, 3, 1], number => {
    asked.push(number)
    "{number}"
  })

  expect asked == [21, 3, 1]
}

// Each result's index and score.
fn shorter_first(query: Query, names: [Text]) -> List<(Size, Int)> {
  query.rank(names, name => name, :shorter_first).map(found => (found.index, found.score))
}

test "a tie only goes to the shorter text if that's asked for" {
  names: List<Text> = ["Apple Juice", "Apple Pie", "Pear", "Apple"]
  matches = Query("appl").rank(names, name => name, :shorter_first)
  expect matches.map(found => found.item) == ["Apple", "Apple Pie", "Apple Juice"]
  expect matches.map(found => found.index) == [3, 1, 0]
  expect matches.all(found => found.score == 128 and found.positions == [0, 1, 2, 3])
  expect Query("appl").rank(names, name => name).map(found => found.index) == [0, 1, 3]
}

test "a better score comes first, however long its text is" {
  expect shorter_first(Query("mil"), ["Oat Milk", "Milk Chocolate", "Family", "Milk"])
    == [(3, 96), (1, 96), (0, 92), (2, 60)]
}

test "items with the same score and length keep their order" {
  expect shorter_first(Query("tea"), ["Tea Cakes", "Tea Pots", "Tea Bags", "Tea Cups"])
    == [(1, 96), (2, 96), (3, 96), (0, 96)]
}

test "length counts characters, and not bytes or graphemes" {
  expect shorter_first(Query("caf"), ["Cafe\u{301}", "Cafes", "Caf\u{e9}", "Cafe"])
    == [(2, 96), (3, 96), (0, 96), (1, 96)]
}

test "an empty query returns everything as given, even with shorter first" {
  expect shorter_first(Query(""), ["Milk", "", "Tea"]) == [(0, 0), (1, 0), (2, 0)]
}

test "shorter first asks for each item's text once" {
  var asked = List<Int>()
  matches = Query("1").rank([100, 3, 10], number => {
    asked.push(number)
    "{number}"
  }, :shorter_first)

  expect asked == [100, 3, 10]
  expect matches.map(found => found.index) == [2, 0]
}

fn bracketed(text: Str, highlighted: [Size]) -> Text {
  spans(text, highlighted)
    .map(span => if span.is_highlighted { "[{span.text}]" } else { "{span.text}" })
    .join("")
}

test "neighboring positions share a span" {
  expect bracketed("Open File", [0, 1, 5]) == "[Op]en [F]ile"
  expect bracketed("🍮 brûlée", [4, 7]) == "🍮 br[û]lé[e]"
  expect bracketed("Tea", []) == "Tea"
  expect spans("", []).is_empty()
}

test "a span keeps an accent with its letter" {
  expect bracketed("cre\u{300}me", [2, 5]) == "cr[e\u{300}]m[e]"
  expect bracketed("cre\u{300}me", [3]) == "cr[e\u{300}]me"
}

test "just the graphemes that hold a position are highlighted" {
  // Each is one grapheme, whatever its neighbors.
  graphemes: List<Text> = ["a", "e\u{301}", "🇳🇿", "b", "👩\u{200d}🍳", "\r\n"]
  is_picked = List.filled_by(graphemes.size, _ => each(false, true))
  pick_last = each(false, true)

  var highlighted = List<Size>(), expected = "", start = 0
  for at, grapheme in graphemes {
    size = grapheme.char_count()
    if is_picked[at] {
      highlighted.push(if pick_last { start + size - 1 } else { start })
    }

    expected += if is_picked[at] { "[{grapheme}]" } else { grapheme }
    start += size
  }

  expect bracketed(graphemes.join(""), highlighted) == expected.replace("][", "")
}

test "spans make up the text, and cover each position" (text: Text, picks: List<u8>) {
  highlighted = picks.map(pick => Size(pick)).filter(position => position < text.char_count())
  parts = spans(text, highlighted)
  expect parts.map(span => span.text).join("") == text
  expect parts.all(span => not span.text.is_empty())
  for at in 1..parts.size {
    expect parts[at].is_highlighted != parts[at - 1].is_highlighted
  }

  styles = parts.flat_map(span => List.filled(span.text.char_count(), span.is_highlighted))
  expect highlighted.all(position => styles[position])
}

// These join into long graphemes far more often than random characters do.
const joining: [Char; 9] = ['a', '\u{301}', '\u{200d}', '👩', '🇳', '\r', '\n', 'क', '\u{94d}']

test "a grapheme is highlighted if any of its characters is" (picks: List<(u8, Bool)>) {
  var text = "", highlighted = List<Size>()
  for position, (pick, is_picked) in picks {
    text.push_char(joining[Int(pick) % joining.size])
    if is_picked { highlighted.push(position) }
  }

  var expected = List<(Text, Bool)>(), start = 0
  for grapheme in unicode.graphemes(text) {
    end = start + grapheme.char_count()
    expected.push((grapheme, highlighted.any(at => start <= at < end)))
    start = end
  }

  // The positions may come in any order, and more than once.
  var drawn = List<(Text, Bool)>()
  for span in spans(text, highlighted.reversed() + highlighted) {
    for grapheme in unicode.graphemes(span.text) { drawn.push((grapheme, span.is_highlighted)) }
  }

  expect drawn == expected
}
