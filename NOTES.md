# Notes

## Rules that must always hold
1. What I keep and what the insurers pay add up to every loss, to the cent, and nobody's share is negative.
2. A layer pays what README.md's five steps give it, and nothing more in a year once its yearly cap is spent.
3. I'm never left with a shortfall that a higher layer which drops down had room for, in both its limit and its yearly cap.
4. The rarity axis never goes beyond 1 in the number of years that I supplied.
5. Every year that I supplied counts once, and a worse year is never shown as more ordinary than a milder one.
6. A table with a mistake in it is refused, and never drawn as if it were right, wherever the mistake stands. README.md's limits list such mistakes, like a year that mixes simulations, and the slips that get through.
7. An offer is marked as becoming cheaper than another exactly where it does, premiums included.
8. Each offer's line stands at its true costs, and a cost that a legend, a table or a sentence gives at a rarity is where that line stands there, to the cent, premiums included.
9. With up to six offers, neither lines nor rings hide an offer's line. Its color is seen at least every 40 pixels along it.
10. Nothing on the chart is untrue of an offer's terms.

## Other rules
### The tables
- Names of columns, years, offers and layers are compared without regard to case, to spaces around them, to the kind or number of spaces between their words, or to marks that can't be seen. A name with nothing to see is no name. A space in a column's name counts as an underscore.
- `1`, `01` and `1.0` are one numbered year. Digits, then `e+` or `E+`, then digits are that whole number, so `1e+05` is year 100000. Any other name is a label, such as `1.1`, `1.10`, `1e5`, `1.5e+05` or a number too large for 64 bits.
- Numbering may start anywhere, and numbered and named years may be mixed. The warning names only the first number that's skipped, whatever named years there are.
- Each column of simulations is checked by itself, on rows without a loss too. Its values are compared as years' names are, and a cell with nothing to see is passed over.
- A year's rows, or an offer's, needn't be together. Rows of empty cells are skipped. A column with no name has to be empty, even one of row numbers.
- The offers are refused if they have a named column that isn't known, since it may be a term that matters, or if an offer has two layers of one name. A row with no layer is refused if it has any term, even `no` or 0. The order of an offer's rows never decides whether it's refused.
- An amount, and a year's total losses, can be at most 10^15, so that cents fit in 64 bits. A negative amount or a fraction of a cent is refused.
- A whole amount from 1 to 999 is refused if the next cell is `000`, or is a layer's term such as `050`, with or without cents, since that's probably one amount with a comma. Written with its cents, as in `12.00,000`, it's accepted. If that next cell is a limit or a cap of zero, the message gives the advice for both mistakes.
- An amount with one to three digits before its point and three after, such as `12.500`, is refused, since the point may mark thousands. `0.500` and `1250.500` are accepted.
- An amount with a plus sign is refused just where it would be without one. So `12,+000` is refused if the second cell is a layer's term, but not if it's a note.

### The chart
- Years that tie each have their own rank, in the order of the table. So if the worst years tie, the legend shows the one that's listed last.
- A sentence says "At" only where the written rarity is exact, and otherwise "Just past".
- An offer also "becomes cheaper" where it pulls ahead after a tie. One that's cheaper from the mildest year on has no mark.
- Crossovers of the same two offers that follow each other within a flag's width share one flag, whose sentence begins with their count, even if their rarities are written alike, and then describes the last. It says that the lead changes only if both offers lead in turn, and otherwise how often the one pulls ahead.
- All cost lines are equally wide, and run in front of the axis, the flags' stems and the chosen rarities' lines. Where they touch, they take turns on top, over any ring or dot, for 6 pixels each, or 3 where the stretch is short. Where rings or dots would hide a line for over 30 pixels, it's drawn over them for 3 pixels in every 6.
- Steps under a pixel apart are drawn as one, except those on both sides of a chosen rarity, or of one that a sentence gives costs "At".
- A chosen rarity has an upright line, which runs behind the flags. Its label is above them, just left of the line, and is raised where it would meet another. 1 is labeled "1 in 1".
- The cost scale is compressed, and says so, when the highest cost is over eight times the lowest median cost above zero. Who pays is drawn on an even scale, the same for every offer.
- With more than 50 years, a bar is the average of neighboring years, apart from the nine worst.
- A legend leaves out a term that can never change a figure: a yearly deductible of 0, a deductible cap on a deductible of 0, and dropping down where no lower layer has a yearly cap. The footnote says that no layer drops down only if no legend says that one does.

### The command
- The numbers for `--at` are in digits alone, with no 0 in front and only commas between them. Any other list is refused before the tables are read. If an option is given twice, the last counts.
- In CSV output, a name that a spreadsheet would run as a formula gets a ' before it.
- `--out` may not name an input, and a run that fails leaves an earlier output as it was.
