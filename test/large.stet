// Checks the answers on large inputs. Each would take far too long, or run out of memory, if it
// cost more than README.md says.

import abbrev { Query }

fn check(holds: Bool, what: Str) {
  if not holds { panic("wrong answer for {what}") }
}

fn check_many_items() {
  numbers = List.filled_by(1_000_000, n => n)
  matches = Query("77").rank(numbers, n => "{n}")
  check(matches.size == numbers.count(n => "{n}".count("7") >= 2), "the number of matches")
  check(matches[0].item == 77, "the best match")
  check(matches.map(found => (-found.score, found.index)).is_sorted(), "the order")
}

fn check_long_match() {
  query = Query("a".repeat(200))
  found = query.align("x{"a".repeat(200_000)} {"a".repeat(200)}") else panic("no match")
  check(found.positions == List.filled_by(200, n => 200_002 + n), "a long match")
}

// Only the query's first letter is missing, so the table would be filled before that was noticed.
fn check_long_mismatch() {
  query = Query("b{"a".repeat(100_000)}")
  check(query.align("a".repeat(10_000_000)) is none, "a long mismatch")
}

// Only the query's last letter is missing, so a scan that started again would pass the rest each
// time.
fn check_late_mismatch() {
  query = Query("{"a".repeat(100_000)}b")
  check(query.rank(["a".repeat(10_000_000)], text => text).is_empty(), "a late mismatch")
}

// Deciding whether a word starts looks past any combining marks.
fn check_many_marks() {
  text = "A{"\u{301}".repeat(500_000)}".repeat(2)
  check(
    Query("a\u{301}a").matches(text) and Query("\u{301}a").align(text) is not none,
    "many marks",
  )
}

// Every other character is highlighted, so there are as many spans as there can be.
fn check_many_spans() {
  text = "ée\u{301}".repeat(2_000_000)
  parts = abbrev.spans(text, List.filled_by(2_000_000, n => 3 * n + 2))
  check(parts.size == 4_000_000, "the number of spans")
  for at, span in parts {
    is_odd = at % 2 == 1
    check(span.text == if is_odd { "e\u{301}" } else { "é" }, "a span's text")
    check(span.is_highlighted == is_odd, "a span's style")
  }
}

fn main() {
  check_many_items()
  check_long_match()
  check_long_mismatch()
  check_late_mismatch()
  check_many_marks()
  check_many_spans()
}
