#!/bin/sh
# Adds the package to a new program, and checks what its author is told and can prove. Run it from
# the package's top. It proves the package again, which can take over a minute.
set -eu

package=$PWD
work=$(mktemp -d)
trap 'rm -rf "$work"' EXIT

stet new "$work/shop" tool empty >/dev/null
cd "$work/shop"
report=$(stet add "$package" local/abbrev 2>&1)
case $report in
  *panic* | *unproved*) echo "$report"; exit 1 ;;
esac

# Reads a program from standard input. Its claims have to be proved, and it has to print $1.
expect_proved_to_print() {
  cat >src/main.stet
  stet prove --thorough
  printed=$(stet run)
  test "$printed" = "$1" || { echo "expected $1, but the program printed $printed"; exit 1; }
}

# A caller can prove a rule of its own, for its own type of item.
expect_proved_to_print "[136]" <<'STET'
import local/abbrev { Query }

data Product { name: Text, price: F64, stock: Map<Text, Int> }

fn without_accent(character: Char) -> Char { if character == 'é' { 'e' } else { character } }

fn scores(products: [Product], typed: Str) -> List<Int> {
  claim never panics
  claim every at in 1..result.size { result[at - 1] >= result[at] }

  Query(typed, :fold(without_accent))
    .rank(products, product => product.name)
    .map(found => found.score)
}

fn main() {
  Console.print("{scores([Product { name: "café", price: 2.5, stock: Map() }], "cafe")}")
}
STET

# The rest use this in place of the default rule. A program may need a fold function to prove that
# it never panics, as README.md says.
cat >src/folding.stet <<'STET'
pub fn lower(character: Char) -> Char { character.lower_ascii() }
STET

# A function that's handed its Query can't panic, and the positions of a match suit `spans`.
expect_proved_to_print "[4]" <<'STET'
import local/abbrev { Query }
import ./folding { lower }

fn span_counts(query: Query, names: [Text]) -> List<Int> {
  claim never panics

  var counts = List<Int>()
  for found in query.rank(names, name => name) {
    // allow(slow-guard): spans goes through the text anyway.
    counts.push(abbrev.spans(found.item, found.positions).size)
  }

  counts
}

fn main() { Console.print("{span_counts(Query("of", :fold(lower)), ["Open File"])}") }
STET

# A search can't panic either, and its positions suit `spans`.
expect_proved_to_print "[2, 1]" <<'STET'
import local/abbrev { Search }
import ./folding { lower }

fn span_counts(typed: Str, items: [List<Text>]) -> List<Int> {
  claim never panics

  var counts = List<Int>()
  for found in Search(typed, :fold(lower)).rank(items, texts => texts) {
    for at, text in found.item {
      // allow(slow-guard): spans goes through the text anyway.
      counts.push(abbrev.spans(text, found.positions[at]).size)
    }
  }

  counts
}

fn main() { Console.print("{span_counts("acme milk", [["Whole Milk", "Acme"]])}") }
STET

# Nor can either ranking panic with shorter first.
expect_proved_to_print "([1, 0], [1, 0])" <<'STET'
import local/abbrev { Query, Search }
import ./folding { lower }

fn indexes(typed: Str, names: [Text]) -> (List<Size>, List<Size>) {
  claim never panics

  queried = Query(typed, :fold(lower)).rank(names, name => name, :shorter_first)
  searched = Search(typed, :fold(lower)).rank(names, name => [name], :shorter_first)
  (queried.map(found => found.index), searched.map(found => found.index))
}

fn main() { Console.print("{indexes("appl", ["Apple Pie", "Apple"])}") }
STET
