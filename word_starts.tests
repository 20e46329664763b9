// Puts a ^ before each character that starts a word.
fn marked(text: Str) -> Text {
  characters = text.char_list()
  var output = ""
  for position, character in characters {
    if starts_word(characters, position) { output.push('^') }
    output.push_char(character)
  }

  output
}

test "a word starts the text, or follows a separator" {
  expect marked("open recent file") == "^open ^recent ^file"
  expect marked("src/fuzzy_find-all.stet") == "^src/^fuzzy_^find-^all.^stet"
  expect marked("  (no\tsugar)") == "  (^no\t^sugar)"
  expect marked("tea—green\u{a0}leaf🍵cup") == "^tea—^green\u{a0}^leaf🍵^cup"
}

test "a capital starts a word, unless it continues a word of capitals" {
  expect marked("openRecentFile") == "^open^Recent^File"
  expect marked("WHOLE MILK") == "^WHOLE ^MILK"
  expect marked("parseHTTPHeader") == "^parse^HTTP^Header"
}

test "a number is a word of its own" { expect marked("utf16le 500ML") == "^utf^16^le ^500^ML" }

test "one full stop or comma between numbers doesn't end a word" {
  expect marked("0.5L 1,5L 1,000.25 v1.2.5") == "^0.5^L ^1,5^L ^1,000.25 ^v^1.2.5"
  expect marked("0\u{301}.\u{301}5 ٣.½") == "^0\u{301}.\u{301}5 ^٣.½"
  expect marked(".5 No.5 0. 5 0..5 0.,5") == ".^5 ^No.^5 ^0. ^5 ^0..^5 ^0.,^5"
  expect marked("1.txt 1,A 1:5 1/5 ٣٫٥") == "^1.^txt ^1,^A ^1:^5 ^1/^5 ^٣٫^٥"
}

test "an apostrophe doesn't end a word, but a quotation mark does" {
  expect marked("Ben's 90’s") == "^Ben's ^90’s"
  expect marked("I'm") == "^I'm"
  expect marked("O'Brien") == "^O'^Brien"
  expect marked("'tis 'quoted'") == "'^tis '^quoted'"
}

test "a digit or a capital after an apostrophe starts a word" {
  expect marked("5'10") == "^5'^10"
  expect marked("BEN'S") == "^BEN'^S"
}

test "letters beyond ASCII follow the same rules" {
  expect marked("crème brûlée") == "^crème ^brûlée"
  expect marked("новыйФайл") == "^новый^Файл"
  expect marked("緑茶 抹茶") == "^緑茶 ^抹茶"
}

test "a modifier letter is part of its word" {
  expect marked("コーヒー") == "^コーヒー"
  expect marked("Hawaiʻi ʻokina") == "^Hawaiʻi ^ʻokina"
}

test "a title-case letter is a capital" { expect marked("noviǅep") == "^novi^ǅep" }

test "a number needn't be written in decimal digits" {
  expect marked("1½cups ½") == "^1½^cups ^½"
  expect marked("LouisⅫ") == "^Louis^Ⅻ"
  expect marked("tea٣٠٠g") == "^tea^٣٠٠^g"
}

test "a vowel sign or an enclosing mark doesn't break a word" {
  expect marked("किताब घर") == "^किताब ^घर"
  expect marked("a\u{20dd}b 1\u{20e3}2") == "^a\u{20dd}b ^1\u{20e3}2"
}

test "a combining mark belongs to the letter before it" {
  expect marked("cre\u{300}me") == "^cre\u{300}me"
  expect marked("CRE\u{300}ME") == "^CRE\u{300}ME"
  expect marked("XMLE\u{301}dit") == "^XML^E\u{301}dit"
  expect marked("cafe\u{301}'s") == "^cafe\u{301}'s"
  expect marked("\u{301}a") == "\u{301}^a"
}

test "a soft hyphen or a joiner counts as a hyphen does" {
  hyphen = each("-", "\u{ad}", "\u{200d}")
  expect marked("choco{hyphen}late") == "^choco{hyphen}^late"
}

test "a change of script has no rule of its own" { expect marked("USB线") == "^US^B线" }

test "the last capital before a plural's s starts a word" { expect marked("URLs") == "^UR^Ls" }

test "the shortcuts for ASCII agree with Unicode" {
  character = Char(u8(each(0..128)))
  if character != '\'' {
    expect kind_of(character) == kind_in(unicode.category(character))
  }
}
