// Ranks items against what someone has typed, and says which characters to highlight. A `Query`
// looks for one abbreviation in each item's text. A `Search` looks for several words, in any order,
// across each item's texts.
//
// This is the module that callers import. Its code is in the parts that are listed below, and each
// of those begins by saying what it holds.

pub module

// A picker runs this on every keystroke. alignment.stet and word_starts.stet each say
// `must not panic` too, since `stet add` otherwise tells a user that one of the guards is unproved.
must not panic
must terminate

import unicode
import ./alignment { Candidate }
import ./scoring { MatchKey, fits, is_no_later, no_key, rises, score_of, spells }
import ./scoring { other_text_penalty, overlap_penalty }

part case_rule, query, ranking, spans
part search, placement, placing, combining, moving, usage
part proofs/query, proofs/search, proofs/moving, proofs/totals

// A score, where higher is better, and the positions of the characters to highlight.
pub type Alignment = alignment.Alignment
