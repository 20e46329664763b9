# abbrev
A Stet package that ranks items against a typed abbreviation, and says which characters to highlight.
