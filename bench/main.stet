// Times the package on a million names, and on the texts that cost it most.
//
// With any argument, it stops after the plain queries, whose lines slow/speed.sh reads.

import abbrev { Query, Search, TieRule }
import random
import unicode

const vocabulary: List<Text> = [
  "Open", "Recent", "File", "Toggle", "Sidebar", "Whole", "Milk", "Organic", "Crème", "Chocolate",
  "Select", "Current", "Tab", "Format", "Document", "Green", "Tea", "500ml", "Workspace", "Debug",
]

fn random_names(count: Size) -> List<Text> {
  var rng = random.new(1)
  List.filled_by(
    count,
    _ => List.filled_by(4, _ => vocabulary[rng.below(vocabulary.size)]).join(" "),
  )
}

fn time(label: Str, query: Query, names: [Text], tie_rule: TieRule = :as_given) {
  // slow/speed.sh stops inlining here, in one of its builds. It finds the place by this comment.
  start = Clock.monotonic()
  matches = query.rank(names, name => name, tie_rule)
  Console.print("{label}: {matches.size} of {names.size} in {Clock.monotonic() - start}")
}

fn time_search(label: Str, search: Search, names: [Text], tie_rule: TieRule = :as_given) {
  start = Clock.monotonic()
  matches = search.rank(names, name => [name, "Acme"], tie_rule)
  Console.print("search, {label}: {matches.size} of {names.size} in {Clock.monotonic() - start}")
}

fn main() {
  names = random_names(1_000_000)
  for typed in ["", "e", "of", "orf", "milkchoc", "zzz"] { time("'{typed}'", Query(typed), names) }

  // The rest is still built, which matters since it affects what's inlined.
  if not Env.args().is_empty() { return }

  time("'orf', folded", Query("orf", :fold(unicode.fold_char)), names)
  time("'e', shorter first", Query("e"), names, :shorter_first)

  long_query = Query("a".repeat(1000))
  time("every cell matches", long_query, ["a".repeat(1_000_000)])
  time("a long text that doesn't match", long_query, ["b".repeat(100_000_000)])

  for typed in ["", "e", "acme e", "milk whole", "acme a", "zzz milk"] {
    time_search("'{typed}'", Search(typed), names)
  }

  time_search("'acme e', shorter first", Search("acme e"), names, :shorter_first)
  time_search("every cell matches", Search("aaaaaaaaa ".repeat(100)), ["a ".repeat(500_000)])
}
