# abbrev
A Stet package for command palettes, product search and other pickers. Someone types a few letters,
and it puts the likeliest items first and says which characters to highlight.

Add it to a program with `stet add PATH/TO/THIS/FOLDER local/abbrev`.

```stet
import local/abbrev { Query }

data Product { name: Text, cents: Int }

fn main() {
  products = [
    Product { name: "Buttermilk", cents: 189 },
    Product { name: "Green Tea", cents: 349 },
    Product { name: "Whole Milk", cents: 129 },
  ]

  for found in Query("milk").rank(products, product => product.name) {
    Console.print("{found.item.name}: {found.score} {found.positions}")
  }
}
```
```text
Whole Milk: 124 [6, 7, 8, 9]
Buttermilk: 92 [6, 7, 8, 9]
```

demo/main.stet is a small command palette that draws the highlights. Build it with
`stet build demo/main.stet -o tmp/demo`, and try `tmp/demo of`.

| Call | What it does |
|-|-|
| `Query(typed)`, `Query(typed, case_rule)` | Prepares what was typed. Spaces and symbols have to match like any other character. |
| `query.rank(items, text_of)` | Returns a `Match` for each item that matches, best first, with ties in the order given. An empty query returns every item, with a score of 0. |
| `query.align(text)` | Returns one text's `score` and `positions`, or none if it doesn't match. |
| `query.matches(text)` | Says whether the text has the query's characters in order. |
| `abbrev.spans(text, positions)` | Cuts a text into highlighted and plain pieces for drawing, and keeps accents with their letters. It panics on a position past the text's end. |

A `Match` has the `item`, which is borrowed from your list, its `index` there, its `score` and its
`positions`. **Positions count characters (code points) from 0, and not bytes,** so draw them with
`spans` and don't slice the text by them. If several alignments score best, you get the earliest.

## Case
| Rule | Two characters match if |
|-|-|
| `:ignore_ascii`, the default | They're the same, apart from the case of A to Z. |
| `:exact` | They're the same. |
| `:fold(f)` | Your named function `f`, from a `Char` to a `Char`, gives both the same result. |

For every script's case, `import unicode` and write `Query(typed, :fold(unicode.fold_char))`. A
function of your own can drop accents too. It maps one character to one, so "ß" can't match "ss".
Nothing is normalized, so if an accent may be written in two ways, pass the query and the texts
through `unicode.nfc` first, and draw the text that you passed.

## Scores
| For | Points |
|-|-:|
| Each highlighted character that begins the text, follows the previous one directly or starts a word | +32 |
| Each gap before a highlighted character | -4 |
| Each character in a gap between two highlighted ones | -1 |
| Highlighting the whole text | +8 |

A score may be negative, and the item still matches. Only compare scores for the same query.

A word starts at a letter or a digit that begins the text or follows a space, punctuation or a
symbol. It also starts at the capitals in `openRecentFile`, at both H's in `parseHTTPHeader`, and
where letters and digits meet, as in `500ml`. The s in `Ben's` doesn't start one, and nor does a
letter for following a combining accent. These rules use Unicode's categories, whatever the case rule.

## Cost
An item that doesn't match costs a call of `text_of` and one scan. One that does takes time in
proportion to its length times the query's, and about that many bytes while it's being scored. The
matches are then sorted. There's no limit on either length, so set your own if strangers supply both.

In bench/main.stet, a million names of four words took 0.05 s if none matched, and 0.3 s if nearly
all did. A query of 1,000 characters that matched everywhere in a text of a million took 6 s and 1 GB.

## What's proved
These hold for every call that returns.
- A text matches exactly when the query is a subsequence of it, once both are under the case rule.
- The positions rise and spell the query. The score is theirs, and no other alignment scores more.
- A ranking has each matching item once, with its best alignment, and no other item. Better scores
  come first, ties keep their order, and an empty query returns everything as given. This is proved
  for the item types and `text_of` functions that the demo, the benchmark and test/large.stet use.
- A text matches itself. Unless it's empty, it then scores more than any longer text does.

The proofs take as given which characters a case rule equates, where words start and the weights'
values. Those are only tested, as are `spans`, the choice of the earliest alignment, the costs, and
that ranking doesn't panic: indexes and sums that aren't proved safe are checked at run time.
tests/model.tests compares the package with a model that tries every alignment.
