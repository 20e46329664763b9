# Notes

## Open questions
- Does "character" mean a code point, or what a reader sees as one? Here it's a code point. So a
  case rule maps one code point to one, "ß" never matches "ss", and an "é" that's one code point
  doesn't match one that's two.

## Rules that must always hold
1. I find an item exactly when its text has the letters that I typed, in order, under my case rule.
   A poor score never hides it.
2. The highlighted letters spell what I typed, in order.
3. An item's score is the score of its highlighted letters, and no other way to highlight it scores
   more.
4. Better scores come first, and items that tie stay in the order that I gave them.
5. If I've typed nothing, I get every item, in the order that I gave them.
6. If I've typed something, and it's an item's whole text, no longer item comes before that one.
   An item whose text is empty gets no such place, since rule 5 applies.
7. An item that doesn't match costs one scan of its text. One that does costs at most its length
   times the query's.
