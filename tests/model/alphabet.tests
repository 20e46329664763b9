// The few characters that the slow model knows, and the case rules for them.
//
// The model is this folder. It follows README.md in the plainest way, and shares no code with the
// package, so that one slip can't change both. The tests that use it are in the folder above.

pub type Kind = capital | small | number | mark | apostrophe | point | other

// There's one for each of Unicode's categories that words are made of, and a few that they aren't.
pub table Letter | written: Str | kind: Kind  | ascii_folded: Str | folded: Str {
  small_a        | "a"          | :small      | "a"               | "a"
  capital_a      | "A"          | :capital    | "a"               | "a"
  small_b        | "b"          | :small      | "b"               | "b"
  space          | " "          | :other      | " "               | " "
  small_acute    | "é"          | :small      | "é"               | "é"
  capital_acute  | "É"          | :capital    | "É"               | "é"
  title_case     | "ǅ"          | :capital    | "ǅ"               | "ǆ"
  modifier       | "ー"         | :small      | "ー"              | "ー"
  caseless       | "茶"         | :small      | "茶"              | "茶"
  five           | "5"          | :number     | "5"               | "5"
  arabic_three   | "٣"          | :number     | "٣"               | "٣"
  roman_twelve   | "Ⅻ"          | :number     | "Ⅻ"               | "ⅻ"
  half           | "½"          | :number     | "½"               | "½"
  accent         | "\u{301}"    | :mark       | "\u{301}"         | "\u{301}"
  vowel_sign     | "\u{93e}"    | :mark       | "\u{93e}"         | "\u{93e}"
  circle         | "\u{20dd}"   | :mark       | "\u{20dd}"        | "\u{20dd}"
  straight_quote | "'"          | :apostrophe | "'"               | "'"
  curly_quote    | "’"          | :apostrophe | "’"               | "’"
  full_stop      | "."          | :point      | "."               | "."
  comma          | ","          | :point      | ","               | ","
  dash           | "—"          | :other      | "—"               | "—"
  emoji          | "🍵"         | :other      | "🍵"              | "🍵"
}

pub type Rule = exact | ascii | folded

pub fn is_same(a: Letter, b: Letter, rule: Rule) -> Bool {
  match rule {
    :exact => a == b
    :ascii => a.ascii_folded == b.ascii_folded
    :folded => a.folded == b.folded
  }
}
