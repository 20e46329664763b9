# Reviews

## 2027-01-06, at 9e485a3
**No bug found.**

### What I tried
All of it ran in a separate program that added the package with `stet add`.
- 240,000 rankings agreed with a new model, in Python, that tries every alignment. They covered
  queries and searches, both tie rules, and five case rules, one of which folds a space to a letter.
  Lists had up to 5,000 items, with many ties, repeats, empty texts and items with no texts. Texts had
  combining marks, apostrophes, title case, emoji, NUL, a byte-order mark and odd white space.
- `spans` rebuilt each text that those searches found, and highlighted just the pieces with a position.
- Two million matches, all tied, in falling length or in a sawtooth, came back in order in at most
  1.3 s under either tie rule. A million typed characters rejected a million items in 0.04 s.
- A text of two million combining marks was ranked in under 0.1 s. `spans` was as quick on a million
  flags, joined emoji, conjuncts or line ends.
- Of all code points, just Unicode's 25 white space characters split a search's words.
- README.md's three programs print what it shows, and its advice on `must` lines and `call_stored_`
  holds. An endless loop, put into `rank` and `spans` in a copy, was refused in both by `stet prove`.

### For the owner to decide
Each of these follows README.md and NOTES.md, so none is a bug. Each could put the wrong product
first, or hide the right one. They're all searches with shorter first and the default case rule.
1. **A short word counts for nothing if it also begins the main text.** "shirt s" on [Shirt, M],
   [Shirt, L], [Shirt, S] gives each 168, so size M is first, and the size S isn't highlighted.
   "b battery" gives both Battery C and Battery B 224. Should a word move to avoid an overlap?
2. **A whole code loses to part of a name.** "1234" gives [12340 Bolt, 8] 128, [Cable 12345, 9] 124
   and [Tea, 1234] 120. Should a text that's typed in full win, even if it isn't the main one?
3. **Text that looks the same may not match.** "ben's" doesn't find "Ben’s", with a curly apostrophe,
   though the rules for word starts treat the two alike. "café" finds neither "CAFÉ" nor "Cafe" with
   a combining accent. README.md warns of case and accents, but not of apostrophes. Is it enough that
   a caller can mend these with `:fold` and `unicode.nfc`?
4. **Nothing limits the work.** A search for 24,000 pasted characters took 1.2 s on one item with that
   text, and the time grows with both lengths. README.md leaves any limit to the caller.

The open question in NOTES.md stands. With nothing typed, shorter first keeps the order given, which
is what SPEC.md asks of an empty query.

## 2027-01-06, a second review, at 82b145a
**No bug found.** I looked at what's around the ranking, which the first review mostly left alone.

### What I tried
- **Item types.** Fourteen kinds of list gave the same order, with queries, searches and both tie
  rules. They included empty, huge, unique, optional, recursive and borrowed items, and NaNs. A
  `text_of` or `texts_of` with side effects was called once for each item.
- **Callers.** I ranked from inside `text_of`, ranked earlier results, and shared one search among
  eight tasks, with a fold function that held a Map. Changing or dropping the list while it's being
  ranked, or while its results are in use, doesn't compile.
- **`spans`.** It agreed with JavaScript's `Intl.Segmenter` on 100,000 texts of Hangul, conjuncts,
  flags and joined emoji, with positions that were unsorted and repeated.
- **Other targets.** Native, JavaScript and Wasm builds of a caller agreed on those, and on 3,000
  rankings of texts with up to 600 characters.
- **Unicode.** The characters of Unicode 14, each tried in four settings, start words as README.md
  says. `unicode.fold_char` joins every one-character case pair but the Turkish one that it names.
- **Size.** Peak memory was within 1% of what Cost says, on texts of 17 and 34 million characters,
  and didn't grow over 20,000 keystrokes. Shorter first put lengths from 2 to over 2^24 in order.
- **Speed without shorter first.** The old benchmark's queries took up to a quarter longer than at
  779f854, before that ticket (55 ms against 45 ms to reject a million names). But a smaller caller
  rejected names in the same time and number of instructions at both, so it seems to vary by build.
- The demo works, and slow/importer.sh and `stet release` pass.

### For the owner to decide
These follow README.md too. The first three are searches with shorter first and the default case rule.

5. **A hyphen can put a product below its brand's other products.** "coca cola" gives
   [Fanta, Coca Cola] 280 and [Coca-Cola] 252. And "coca-cola" doesn't find Coca Cola at all. Should
   the space in a phrase earn points, and should a typed hyphen split words?
6. **A whole word earns no more than the start of one.** "ham" gives Hamster Food 96 and Smoked Ham
   92. Hammer and Ham Slices tie at 96, so Hammer is first. Should ending a word earn something?
7. **A decimal point starts a word.** "water 5l" gives Water 0.5L 250 and Water Still 5L 246, so the
   wrong size is first. Should a point between digits stay inside the number?
8. **A `text_of` that can fail doesn't compile.** A caller who looks up each name has to handle the
   failure inside it, or get the names beforehand. README.md doesn't say so.
