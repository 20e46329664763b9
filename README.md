# abbrev
This is a Stet package for command palettes, product search and other pickers. Someone types a few
letters, and it puts the likeliest items first and says which characters to highlight. Letters that
begin words or follow one another score best.

Add it to a program with `stet add PATH/TO/THIS/FOLDER local/abbrev`. Each example below is a whole
program. Put it in your program's src/main.stet, and `stet run` prints the lines that follow it.

## Ranking items
Use a `Query` if each item has one text, and what's typed is one abbreviation whose order and spaces
matter, as in a command palette. Give `rank` your items, of any type, and a function that returns
each one's text.

```stet
import local/abbrev { Query }

data Product { name: Text, cents: Int }

fn main() {
  products = [
    Product { name: "Buttermilk", cents: 189 },
    Product { name: "Green Tea", cents: 349 },
    Product { name: "Whole Milk", cents: 129 },
  ]

  for found in Query("milk").rank(products, product => product.name) {
    Console.print("{found.item.name}: {found.score} {found.positions}")
  }
}
```
```text
Whole Milk: 124 [6, 7, 8, 9]
Buttermilk: 92 [6, 7, 8, 9]
```

An item matches if its text has the typed characters in order. You get a `Match` for each one, best
first, with ties in the order given. It has the `item`, which is borrowed from your list, its
`index` there, its `score` and the `positions` to highlight. An empty query returns every item, with
a score of 0.

Use a `Search` if people type words in the order that they think of them, or if an item has several
texts, such as a name, a brand and a code. Your function returns the item's main text first.

```stet
import local/abbrev { Search }

data Product { name: Text, brand: Text }

fn main() {
  products = [
    Product { name: "Whole Milk", brand: "Acme" },
    Product { name: "Milk", brand: "Zenith" },
    Product { name: "Acme Milk", brand: "" },
  ]

  for found in Search("acme milk").rank(products, product => [product.name, product.brand]) {
    Console.print("{found.item.name}: {found.score} {found.positions}")
  }
}
```
```text
Acme Milk: 296 [[0, 1, 2, 3, 4, 5, 6, 7, 8], []]
Whole Milk: 244 [[6, 7, 8, 9], [0, 1, 2, 3]]
```

A search splits what was typed into words at Unicode white space, whatever the case rule. White
space at the ends, or repeated, changes nothing. An item matches if each word matches at least one
of its texts, as a query would. A word never runs from one text into the next, but words may
overlap. With no words, every item comes back, with a score of 0 and no highlights.

A `SearchMatch` has the same fields as a `Match`, but its `positions` has a list for each text, in
their order. Each list rises and may be empty. Its `score` is an `i128`, so that no number of words
can overflow it.

### The calls
| Call | What it does |
|-|-|
| `Query(typed)`, `Search(typed)` | Each prepares what was typed. A second argument sets the case rule (see Case). |
| `query.rank(items, text_of)`, `search.rank(items, texts_of)` | Each returns the matches, best first, and calls your function once for each item. A third argument sets the tie rule (see Ties). |
| `query.align(text)`, `search.align(texts)` | Each returns one item's `score` and `positions`, or none if it doesn't match. |
| `query.matches(text)`, `search.matches(texts)` | Each says whether one item matches, without scoring it. |
| `abbrev.spans(text, positions)` | It cuts a text into highlighted and plain pieces for drawing, and keeps accents with their letters. For a search, call `spans(texts[n], found.positions[n])` for each text. |

demo/main.stet is a small command palette that draws the highlights. From this folder, build it with
`stet build demo/main.stet -o tmp/demo`, and try `tmp/demo of`.

## What to watch for
- **Positions count characters (code points) from 0, and not bytes.** Draw them with `spans`, and
  don't slice the text by them. `spans` panics on a position past the text's end.
- **By default, only the letters A to Z ignore case, and nothing is normalized.** So "é" finds
  neither "É" nor an "e" with a combining accent (see Case).
- **Punctuation has to match exactly,** in queries and searches alike, and so do a query's spaces.
  "ben's" misses Ben’s, which has a curly apostrophe (see Punctuation).
- **A poor match is still a match,** and its score may be negative. Only compare scores for the same
  query.
- **A code that's typed in full can lose to part of a name,** so look up an exact code before you
  search. "1234" puts `["12340 Bolt", "8"]` (128) before `["Tea", "1234"]` (120).
- **Getting an item's text mustn't fail,** or Stet refuses your program (see If a lookup can fail).
- **There's no limit on the length of a text or of what's typed,** so set your own if strangers
  supply both (see Cost).

## Ties
Items with the same score stay in the order given. To let a tie go to the shorter text, pass
`:shorter_first` to a query's or a search's `rank`, under any case rule. That argument is a
`TieRule`, and its default is `:as_given`.

```stet
import local/abbrev { Query }

fn main() {
  names: List<Text> = ["Apple Juice", "Apple Pie", "Pear", "Apple"]
  for found in Query("appl").rank(names, name => name, :shorter_first) {
    Console.print("{found.item}: {found.score}")
  }
}
```
```text
Apple: 128
Apple Pie: 128
Apple Juice: 128
```

- A better score still comes first, however long its text is. You get the same items, and each has
  the same index, score and highlights.
- Length counts characters (code points), as positions do. In a search, only the main text's length
  counts, wherever the words were placed.
- Items with the same score and the same length stay in the order given.
- An empty query, or a search with no words, still returns every item in the order given.

## Case
A `CaseRule` says which characters count as the same.

| Rule | Two characters match if |
|-|-|
| `:ignore_ascii`, the default | They're the same, apart from the case of A to Z. |
| `:exact` | They're the same. |
| `:fold(f)` | Your named function `f`, from a `Char` to a `Char`, gives both the same result. |

For every script's case, `import unicode` and write `Query(typed, :fold(unicode.fold_char))`. That
leaves out Turkish İ and ı, so "istanbul" doesn't find "İstanbul". A function of your own can add
those, and drop accents too.

A character is a code point, and not what a reader sees as one. A rule maps one character to one, so
"ß" can't match "ss". Nothing is normalized, so if an accent may be written in two ways, pass the
query and the texts through `unicode.nfc` first, and draw the text that you passed.

## Punctuation
Since punctuation has to match exactly, "ben's" misses Ben’s, and "coca-cola" misses Coca Cola. A
search for "coca cola" puts `["Fanta", "Coca Cola"]` (280) before `["Coca-Cola"]` (252). A folding
of your own mends all three. It takes the default rule's place, so it has to fold case too.

```stet
import local/abbrev { Search }

fn loosely(character: Char) -> Char {
  match character {
    '’' => '\''
    '-' => ' '
    else => character.lower_ascii()
  }
}

fn main() {
  items: List<List<Text>> = [["Ben’s"], ["Fanta", "Coca Cola"], ["Coca-Cola"]]
  for typed in ["ben's", "coca-cola", "coca cola"] {
    for found in Search(typed, :fold(loosely)).rank(items, texts => texts) {
      Console.print("{typed}: {found.item.join(", ")} ({found.score})")
    }
  }
}
```
```text
ben's: Ben’s (168)
coca-cola: Coca-Cola (296)
coca-cola: Fanta, Coca Cola (280)
coca cola: Coca-Cola (296)
coca cola: Fanta, Coca Cola (280)
```

## If a lookup can fail
Stet refuses a program whose `text_of`, for a query, or `texts_of`, for a search, can fail. Get the
texts first, where you can handle a failure or pass it on, and rank those. A match's `index` then
leads back to its item.

```stet
import local/abbrev { Query }

data UnknownCode { code: Int }

fn name_of(code: Int) -> Text {
  match code {
    41 => "Rice"
    42 => "Green Tea"
    else => fail UnknownCode { code }
  }
}

fn main() {
  codes = [41, 42]
  names = codes.map(code => name_of(code))
  for found in Query("tea").rank(names, name => name) {
    Console.print("{codes[found.index]}: {found.item}")
  }
}
```
```text
42: Green Tea
```

Or `catch` the failure inside your function, and give a text to use in its place. An empty text, or
an empty list of texts, leaves the item out unless nothing is typed.

## Scores
An alignment is one way to spell what was typed with a text's characters. A match has its text's
best alignment, by these points.

| For | Points |
|-|-:|
| Each highlighted character that begins the text, follows the previous one directly or starts a word | +32 |
| Each gap before a highlighted character | -4 |
| Each character in a gap between two highlighted ones | -1 |
| Highlighting the whole text | +8 |

Any character that isn't highlighted makes a gap, even a combining mark or an invisible one. Ending
a word earns nothing, so "ham" puts Hamster Food (96) before Smoked Ham (92). If several alignments
score best, you get the earliest, which has the lower position where they first differ.

### Where words start
A word starts at a letter or a number that begins the text or follows any other kind of character,
such as a space, punctuation or a symbol. It also starts at the capitals in `openRecentFile`, at
both H's in `parseHTTPHeader`, and where letters and numbers meet, as in `500ml` or `½cup`. After an
apostrophe inside a word, a small letter doesn't start one (`Ben's`, `I'm`), but a capital or a
number does (`O'Brien`, `BEN'S`, `5'10`). A number doesn't start one after a single full stop or
comma that itself follows a number (`0.5`, `1,5`). Combining marks, such as accents and vowel signs,
are passed over. These rules use Unicode's categories, whatever the case rule. A title-case letter
counts as a capital, and a letter that has no case counts as small. It follows that:
- A version or a date that's written with full stops or commas, such as `1.2.5`, is one word too.
- A soft hyphen or a zero-width joiner counts as a hyphen does, so the letter after it starts a
  word.
- A change of script has no rule of its own. The B of `USB线` starts a word, as the last capital
  before a small letter, and `线` doesn't.
- The S of `BEN'S` and the L of `URLs` start words.

### How a search is scored
A search is scored in four steps:
1. Each word is placed on its own. In each text it has a query's best alignment and score, less 16
   in any text but the first. It goes to the text where that's highest, or the earliest that ties.
2. The item's total is the sum of its words' scores, less 32 each time that a word uses a character
   that another has already used. Its highlights are all of its words' characters.
3. Each word has one turn to move, those with fewer characters first, and those as long in the order
   typed. If it then shares a character with another word, it's placed again as in step 1, but only
   on characters that no other word is using. Gaps and word starts still go by the text as written.
   It moves there if that makes the total higher. Otherwise, or if there's no such place, it stays.
4. Two or more words are also joined by single spaces, in the order typed, and placed as one word
   is. If that phrase scores at least the total, the item has its score and highlights instead.

So "shirt s" puts `["Shirt", "S"]` (192) before `["Shirt", "M"]` (168). Words move once each, so
they don't always reach the best arrangement. Nor does a word that shares nothing move to make room
for another.

Odd white space in a main text earns it no place in a search, even if it was typed that way. So a
search for `"a  b"`, with two spaces, puts `"a b c"` (96) before `"a  b"` (91).

## Cost
An item that doesn't match costs a call of `text_of` and one scan. One that does takes time in
proportion to its length times the query's. While it's being scored, it takes up to that many bytes,
and 16 more for each of its characters. An empty query only costs the calls of `text_of`. The
matches are then sorted.

In bench/main.stet, a million names of four words took 0.05 s if none matched, and 0.3 s if nearly
all did. A query of 1,000 characters that matched everywhere in a text of a million took 6 s and
1 GB.

In a search, an item that doesn't match costs a call of `texts_of` and at most one scan of its texts
for each word. One that does takes time in proportion to its texts' total length times the length
typed, however many words overlap, where an empty text counts as one character. While its words are
moving, it takes 8 more bytes for each of its characters. With no words, no text is read. A search
for two words in a million items of two texts took 0.1 s if few matched, and 1 s if all did.

Shorter first adds a scan of each match's text, or main text, and a sort of the matches by length.
For a million matches, that took about 0.3 s more.

## What's proved
Stet proves the rules below for every input, within the limits under Where the proofs stop.

These hold for a query:
- A text matches exactly when it has the query's characters in order, under the case rule. That
  covers any `:fold` function.
- The positions rise, lie inside the text and spell the query, and the score is what they earn. No
  other alignment scores more, and none that scores the same is earlier.
- A character earns more in a run than after any gap. After a gap, it earns more if it starts a
  word, and a wider gap between two highlighted characters costs more.
- Words start where word_rules.stet says. Only a letter or a number can start one, and it always
  does at the start of the text or after a space. A small letter after a letter never does, and nor
  do a number's decimals. Adding a combining mark neither breaks a word nor joins two.
- A text matches itself. If the query isn't empty and is an item's whole text, under the case rule,
  no longer item is ranked before that one.
- `matches` applies the case rule no more times than the text has characters, and never for an empty
  query. `align` only searches for the best alignment if the text matches and the query isn't empty.

These hold for a search:
- Its words are the stretches between white space, and an item matches exactly when each of them
  matches one of its texts.
- The score and the highlights follow the four steps under Scores. There's a list of positions for
  each text, and each rises and lies inside its text.
- Moving words never lowers an item's score, and if its words share no character, none moves. A word
  that moves still spells what was typed, in order, within one text, on characters that no other
  word uses.
- For a list of names, a search for one word gives the same order, scores and highlights as a query
  with the same tie rule.
- If you type an item's whole main text, under the case rule, that item is listed, and no item with
  a longer main text is before it. The main text has to be one or more words, with single spaces
  between them and no other white space.
- `align` scores no word unless all of them match.

These hold for both:
- A ranking has each matching item once, with the score and highlights above, and no other item.
- Better scores come first. Ties keep the order given. With shorter first, they go to the shorter
  text (in a search, the main text), and then to the earlier item.
- The tie rule never changes which items are listed, or any item's index, score or highlights.
- An empty query, or a search with no words, returns everything as given under either tie rule, with
  a score of 0 and no highlights.
- The package's own code never panics or loops forever, as long as the positions that you give
  `spans` are inside its text. No index is out of range, and no score overflows.

### Where the proofs stop
- **Item types.** Stet proves `rank` for one type of item at a time, and only for a `text_of` or
  `texts_of` that has no side effects. proved.stet does that for items that are numbers, and for a
  sample product record. That the tie rule changes nothing but the order is proved for numbers
  alone. `rank` can't look inside an item, so its type shouldn't matter. To have a rule proved for
  your own type, write that rule as a claim on your function that calls `rank`. That doesn't prove
  the other rules for your type.
- **Panics.** A long enough query and text still run out of memory (see Cost), and a function that
  you supply may panic or hang. `spans` checks its positions at run time.
- **What's taken as given.** The proofs rely on Stet's standard library and its Unicode tables. They
  define a score by scoring.stet, whose weights the code shares.

### Proving that your own call can't panic
Write `claim never panics` in the function that makes it, as slow/importer.sh does.
- If your program has no `:fold` function at all, Stet may refuse that claim and name
  `call_stored_`. In that case use `:fold` with a function that calls `lower_ascii`, in place of the
  default rule.
- A `must not panic` line in your program refuses `rank` and `align`, since it doesn't use the
  package's claims. `must only panic explicitly` accepts them.

## What's only tested
- Tests check that the scores in scoring.stet and the word starts in word_rules.stet are the ones
  under Scores. They compare the package with a separate model, in tests/model/, which tries every
  alignment, knows each kind of character and follows a search's four steps.
- Tests check that `text_of` or `texts_of` is called once for each item, and that ranking works with
  one that has side effects.
- Tests check that the standard library's white space is Unicode's, and that a search with no words
  reads no text.
- Tests check which pieces `spans` returns.
- A call's time and memory are only tested, and so is whether `rank` rejects an item as cheaply as
  `matches` does. test/large.stet runs inputs that would take far too long if the cost grew much
  faster than Cost says. slow/speed.sh times plain queries against an earlier commit.
- slow/importer.sh checks that `stet add` warns of no panic or unproved guard.

## Changing the package
Start at abbrev.stet, which lists the package's parts. NOTES.md has the rules that must always hold.
A change has to pass `stet prove --thorough` and `stet test --thorough --scripts`. Those don't run
the two scripts in slow/, so run them by hand from this folder.
