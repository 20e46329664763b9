# Reviews

## 2027-01-06, at 9e485a3
**No bug found.**

### What I tried
All of it ran in a separate program that added the package with `stet add`.
- 240,000 rankings agreed with a new model, in Python, that tries every alignment. They covered
  queries and searches, both tie rules, and five case rules, one of which folds a space to a letter.
  Lists had up to 5,000 items, with many ties, repeats, empty texts and items with no texts. Texts had
  combining marks, apostrophes, title case, emoji, NUL, a byte-order mark and odd white space.
- `spans` rebuilt each text that those searches found, and highlighted just the pieces with a position.
- Two million matches, all tied, in falling length or in a sawtooth, came back in order in at most
  1.3 s under either tie rule. A million typed characters rejected a million items in 0.04 s.
- A text of two million combining marks was ranked in under 0.1 s. `spans` was as quick on a million
  flags, joined emoji, conjuncts or line ends.
- Of all code points, just Unicode's 25 white space characters split a search's words.
- README.md's three programs print what it shows, and its advice on `must` lines and `call_stored_`
  holds. An endless loop, put into `rank` and `spans` in a copy, was refused in both by `stet prove`.

### For the owner to decide
Each of these follows README.md and NOTES.md, so none is a bug. Each could put the wrong product
first, or hide the right one. They're all searches with shorter first and the default case rule.
1. **A short word counts for nothing if it also begins the main text.** "shirt s" on [Shirt, M],
   [Shirt, L], [Shirt, S] gives each 168, so size M is first, and the size S isn't highlighted.
   "b battery" gives both Battery C and Battery B 224. Should a word move to avoid an overlap?
2. **A whole code loses to part of a name.** "1234" gives [12340 Bolt, 8] 128, [Cable 12345, 9] 124
   and [Tea, 1234] 120. Should a text that's typed in full win, even if it isn't the main one?
3. **Text that looks the same may not match.** "ben's" doesn't find "Ben’s", with a curly apostrophe,
   though the rules for word starts treat the two alike. "café" finds neither "CAFÉ" nor "Cafe" with
   a combining accent. README.md warns of case and accents, but not of apostrophes. Is it enough that
   a caller can mend these with `:fold` and `unicode.nfc`?
4. **Nothing limits the work.** A search for 24,000 pasted characters took 1.2 s on one item with that
   text, and the time grows with both lengths. README.md leaves any limit to the caller.

The open question in NOTES.md stands. With nothing typed, shorter first keeps the order given, which
is what SPEC.md asks of an empty query.
