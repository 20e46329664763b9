// Checks the answers on large inputs. Each would take far too long, or run out of memory, if it
// cost more than README.md says.

import abbrev { Query, Search }

fn check(holds: Bool, what: Str) {
  if not holds { panic("wrong answer for {what}") }
}

fn check_many_items() {
  numbers = List.filled_by(1_000_000, n => n)
  matches = Query("77").rank(numbers, n => "{n}")
  check(matches.size == numbers.count(n => "{n}".count("7") >= 2), "the number of matches")
  check(matches[0].item == 77, "the best match")
  check(matches.map(found => (-found.score, found.index)).is_sorted(), "the order")
}

fn check_long_match() {
  query = Query("a".repeat(200))
  found = query.align("x{"a".repeat(200_000)} {"a".repeat(200)}") else panic("no match")
  check(found.positions == List.filled_by(200, n => 200_002 + n), "a long match")
}

// Only the query's first letter is missing, so the table would be filled before that was noticed.
fn check_long_mismatch() {
  query = Query("b{"a".repeat(100_000)}")
  check(query.align("a".repeat(10_000_000)) is none, "a long mismatch")
}

// Only the query's last letter is missing, so a scan that started again would pass the rest each
// time.
fn check_late_mismatch() {
  query = Query("{"a".repeat(100_000)}b")
  check(query.rank(["a".repeat(10_000_000)], text => text).is_empty(), "a late mismatch")
}

// Deciding whether a word starts looks past any combining marks.
fn check_many_marks() {
  text = "A{"\u{301}".repeat(500_000)}".repeat(2)
  check(
    Query("a\u{301}a").matches(text) and Query("\u{301}a").align(text) is not none,
    "many marks",
  )
}

// Every other character is highlighted, so there are as many spans as there can be.
fn check_many_spans() {
  text = "ée\u{301}".repeat(2_000_000)
  parts = abbrev.spans(text, List.filled_by(2_000_000, n => 3 * n + 2))
  check(parts.size == 4_000_000, "the number of spans")
  for at, span in parts {
    is_odd = at % 2 == 1
    check(span.text == if is_odd { "e\u{301}" } else { "é" }, "a span's text")
    check(span.is_highlighted == is_odd, "a span's style")
  }
}

fn check_many_searched_items() {
  numbers = List.filled_by(1_000_000, n => n)
  matches = Search("77 item").rank(numbers, n => ["{n}", "Item"])
  check(matches.size == numbers.count(n => "{n}".count("7") >= 2), "the number of items found")
  check(matches[0].item == 77, "the best item found")
  check(matches.map(found => (-found.score, found.index)).is_sorted(), "a search's order")
}

// Only the last word is missing, so the first one's table would be filled before that was noticed.
fn check_missing_word() {
  search = Search("{"a".repeat(100_000)} b")
  check(search.align(["a".repeat(10_000_000)]) is none, "a missing word")
}

// Each word overlaps all the others, so comparing them in pairs would take far too long.
fn check_many_words() {
  found = Search("ab ".repeat(1_000_000)).align(["abc"]) else panic("no match")
  check(found.score == 64 and found.positions == [[0, 1]], "many words")
}

// Every word but one moves, each to a text that no other word is using.
fn check_many_moves() {
  found = Search("ab ".repeat(2000)).align(List.filled(2000, "ab")) else panic("no match")
  check(found.score == 2000 * (72 - 16) + 16, "the score for many moves")
  check(found.positions.all(used => used == [0, 1]), "many moves")
}

// The words overlap, and the long one's table for the last text would be far too large.
fn check_move_past_mismatch() {
  word = "b{"a".repeat(100_000)}"
  found = Search("{word} b").align([word, "a".repeat(10_000_000)]) else panic("no match")
  check(found.positions[1].is_empty(), "a move past a mismatch")
}

fn check_many_texts() {
  texts = List.filled_by(1_000_000, n => "{n}")
  found = Search("999999 7").align(texts) else panic("no match")
  check(found.score == 6 * 32 + 32 + 2 * (8 - 16), "the score for many texts")
  check(found.positions[7] == [0] and found.positions[999_999].size == 6, "many texts")
}

fn check_long_phrase() {
  phrase = "{"a".repeat(100)} {"b".repeat(99)}"
  found = Search(phrase).align(["x{"ab".repeat(100_000)} {phrase}"]) else panic("no match")
  check(found.positions == [List.filled_by(200, n => 200_002 + n)], "a long phrase")
}

// Even counting the text's characters each time would take far too long.
fn check_no_words() {
  texts = ["é".repeat(20_000_000)]
  search = Search(" ")
  for _ in 0..1_000_000 { check(search.align(texts)?.positions == [[]], "no words") }
}

// Many of these have the same score, and many of those have the same length.
fn check_many_ties() {
  names = List.filled_by(1_000_000, n => "{n}{"é".repeat(n % 7)}")
  as_given = Query("7").rank(names, name => name)
  expected = as_given.map(found => (-found.score, found.item.char_count(), found.index)).sorted()
  indexes = expected.map(((_, _, index)) => index)

  queried = Query("7").rank(names, name => name, :shorter_first)
  check(queried.map(found => found.index) == indexes, "many ties")
  searched = Search("item 7").rank(names, name => [name, "Item"], :shorter_first)
  check(searched.map(found => found.index) == indexes, "a search's many ties")
}

fn main() {
  check_many_items()
  check_long_match()
  check_long_mismatch()
  check_late_mismatch()
  check_many_marks()
  check_many_spans()
  check_many_searched_items()
  check_missing_word()
  check_many_words()
  check_many_moves()
  check_move_past_mismatch()
  check_many_texts()
  check_long_phrase()
  check_no_words()
  check_many_ties()
}
