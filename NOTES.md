# Notes

## Open questions
- Does "character" mean a code point, or what a reader sees as one? Here it's a code point. So a
  case rule maps one code point to one, "ß" never matches "ss", and an "é" that's one code point
  doesn't match one that's two. An accent that isn't typed is also a gap, so "creme" scores 123 on
  a "crème" whose accent is separate, and 168 on "creme".
- Should a soft hyphen or a zero-width joiner be passed over? Here it counts as a hyphen does, so
  the letter after it starts a word, and "l" ties Choco(soft hyphen)late with Green Lentils. Passing
  over it for word starts alone would drop "chocolate" from 278 to 214 on a text with two of them.
  So runs would have to pass over it too, which changes how scores are defined.
- Should a word start where capitals meet a script that has no case? Here such a letter counts as
  small, so words start at the B of "USB线" and the last D of "DVDプレーヤー", and not at 线 or プ.
  The alternative is to start one where the script changes.
- Should the S of "BEN'S" and the L of "URLs" start words? Here they do, as the B of "O'BRIEN" and
  the H of "HTTPHeader" do. So "bs" puts BEN'S RICE before BEAN SOUP, but Bean Soup before Ben's
  Rice. The alternative is an exception for an s that ends a word.
- Should there be a limit on length? Here there's none, so a long enough query and text stop the
  program for lack of memory. A limit would break rule 1, or make `rank` able to fail.

## Rules that must always hold
1. I find an item exactly when its text has the letters that I typed, in order, under my case rule.
   A poor score never hides it.
2. The highlighted letters spell what I typed, in order.
3. An item's score is the score of its highlighted letters, and no other way to highlight it scores
   more.
4. Better scores come first, and items that tie stay in the order that I gave them.
5. If I've typed nothing, I get every item, in the order that I gave them.
6. If I've typed something, and it's an item's whole text, no longer item comes before that one.
   An item whose text is empty gets no such place, since rule 5 applies.
7. An item that doesn't match costs one scan of its text. One that does costs at most its length
   times the query's, so an empty query reads no text.
