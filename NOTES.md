# Notes

## Rules that must always hold
These are for queries and searches alike. A query has one word, which is all that I typed, and each
item has one text, which is its main text. A search's words are split at Unicode white space,
whatever my case rule.

1. I find an item exactly when each word's letters are in one of its texts, in order, under my case
   rule. Neither a poor score nor the order of a search's words ever hides it.
2. A word's highlighted letters spell it, in order, within one text. I get a list of positions for
   each text, which rises and is inside that text.
3. In a query, an item's score is that of its highlighted letters, and no other way to highlight it
   scores more. In a search, the score and highlights follow the four steps in README.md.
4. Moving a search's words never lowers an item's score. If they share no character, none moves, and
   one that does move lands on characters that no other word uses.
5. Better scores come first, however long their texts are. Items that tie stay in the order that I
   gave them, unless I ask for shorter first. Then a tie goes to the main text with fewer characters
   (code points), and after that to the earlier item. That never changes which items I get, or any
   item's index, score or highlights.
6. If I've typed nothing, or a search has no words, I get every item in the order that I gave them,
   with a score of 0 and no highlights. That holds with shorter first, and for an item that has an
   empty text or no texts.
7. If my words, joined by single spaces, are an item's whole main text, no item with a longer main
   text comes before it. An empty main text gets no such place, since rule 6 applies.
8. With one word, and one text for each item, a search gives a query's order, scores and highlights.
9. An item's texts are asked for once. One that doesn't match costs at most one scan of them for
   each word. One that does costs in proportion to their total length times the length that I typed,
   however many words overlap. Where rule 6 applies, no text is read.
