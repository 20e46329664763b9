# Notes

## Rules that must always hold
### For a query
1. I find an item exactly when its text has the letters that I typed, in order, under my case rule.
   A poor score never hides it.
2. The highlighted letters spell what I typed, in order.
3. An item's score is the score of its highlighted letters, and no other way to highlight it scores
   more.
4. Better scores come first, however long their texts are. Items that tie stay in the order that I
   gave them, unless I ask for shorter first (rule 15).
5. If I've typed nothing, I get every item, in the order that I gave them, even with shorter first.
6. If I've typed something, and it's an item's whole text, no longer item comes before that one.
   An item whose text is empty gets no such place, since rule 5 applies.
7. An item that doesn't match costs one scan of its text. One that does costs at most its length
   times the query's, so an empty query reads no text.

### For a search
Rule 4 holds here too.

8. I find an item exactly when each word that I typed is in one of its texts, by rule 1, whatever the
   words' order and however poor the score. Words are split at Unicode white space, whatever my case
   rule, and white space at the ends, or repeated, changes nothing.
9. Each word is placed on its own, in the text where its best alignment scores most, counting 16
   less in any text but the first. The earliest text wins a tie. The item has all of its words'
   highlights and the sum of their scores, less 32 each time that a character is used again. The
   words may then move (rule 17). Two or more words are also joined by single spaces and placed as
   one, and if that scores at least as much as they now do, the item has its score and highlights
   instead.
10. I get a list of positions for each of an item's texts. Each rises, and is inside its text.
11. If I've typed no words, I get every item in the order that I gave them, with a score of 0 and no
    highlights, even one that has no texts, and even with shorter first.
12. With one word, and one text for each item, I get a query's order, scores and highlights.
13. If my words, joined by single spaces, are an item's whole main text, no item with a longer main
    text comes before it. An empty main text gets no such place, since rule 11 applies.
14. An item's texts are asked for once. One that doesn't match costs at most one scan of them for
    each word. One that does costs in proportion to their total length times the length that I
    typed, however many words overlap. With no words, no text is read.

### For shorter first, with a query or a search
15. Among items with the same score, the one whose text has fewer characters (code points) comes
    first, unless rule 5 or 11 applies. In a search only the main text counts, wherever the words
    were placed. Items with the same score and length stay in the order that I gave them.
16. Asking for it never changes which items I get, or any item's index, score or highlights.

### For moving a search's words
17. Each word has one turn, those with fewer characters first, and those as long in the order that I
    typed them. It moves exactly when it then shares a character with another word, and its best
    place among the characters that no other word is using makes the item's total higher. That place
    is scored and chosen as in rule 9, in the text as written.
18. Moving words never changes which items I find, and never lowers an item's score. If its words
    share no character, none moves.
19. A word that moves still spells what I typed, in order, within one text, on characters that no
    other word uses.
