// Says which characters count as the same, and turns them into the keys that are compared.

part of abbrev

// Says which characters count as the same.
pub type CaseRule =
  | exact                   // A character matches only itself.
  | ignore_ascii            // A to Z also match a to z.
  | fold(fn(Char) -> Char)  // Two characters match if this function gives both the same result.

spec fn CaseRule.equates(self, a: Char, b: Char) -> Bool {
  match self {
    :exact => a == b
    :ignore_ascii => a == b or is_capital_of(a, b) or is_capital_of(b, a)
    :fold(fold) => fold(a) == fold(b)
  }
}

spec fn is_capital_of(capital: Char, small: Char) -> Bool {
  capital is 'A'..='Z' and Int(small) - Int('a') == Int(capital) - Int('A')
}

// Two characters match if they have the same key.
fn CaseRule.key(self, character: Char) -> MatchKey {
  folded = match self {
    :exact => character
    :ignore_ascii => character.lower_ascii()
    :fold(fold) => fold(character)
  }

  u32(Int(folded))
}

fn CaseRule.keys(self, characters: [Char]) -> List<MatchKey> {
  claim result.size == characters.size
  claim every position, key in result { key == @key(characters[position]) }

  characters.map(character => @key(character))
}

// The other claims compare keys. This says that doing so follows the case rule.
pub proof fn keys_follow_the_case_rule(case_rule: CaseRule, a: Char, b: Char) {
  claim (case_rule.key(a) == case_rule.key(b)) == case_rule.equates(a, b)
}
