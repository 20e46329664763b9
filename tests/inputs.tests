// Draws inputs in the model's letters, and turns them into the package's.

import abbrev { CaseRule, Query, Search }
import unicode
import ./model/alphabet { Letter, Rule }

// There are so few of these that random queries often match, and in many ways.
pub type CommonLetter = Letter
  where it is :small_a | :capital_a | :small_b | :space | :small_acute | :capital_acute

pub type Typed = List<CommonLetter> where it.size <= 4
pub type Name = List<CommonLetter> where it.size <= 14
pub type MixedName = List<Letter> where it.size <= 14
pub type Searched = List<CommonLetter> where it.size <= 6
pub type Names = List<Name> where it.size <= 4

pub fn as_letters(names: [Name]) -> List<List<Letter>> { names.map(name => name) }

pub fn written(letters: [Letter]) -> Text { letters.map(letter => letter.written).join("") }

fn case_rule_for(rule: Rule) -> CaseRule {
  match rule {
    :exact => :exact
    :ascii => :ignore_ascii
    :folded => :fold(unicode.fold_char)
  }
}

pub fn query_for(typed: [Letter], rule: Rule) -> Query {
  Query(written(typed), case_rule_for(rule))
}

pub fn search_for(typed: [Letter], rule: Rule) -> Search {
  Search(written(typed), case_rule_for(rule))
}

// Every list of these letters, up to a size.
pub fn all_lists(letters: [Letter], max_size: Int) -> List<List<Letter>> {
  var lists: List<List<Letter>> = [[]], next = 0
  while lists[next].size < max_size {
    for letter in letters { lists.push(lists[next] + [letter]) }
    next += 1
  }

  lists
}
