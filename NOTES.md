# Notes

## Open questions
None.

## Rules that must always hold
1. What I keep and what the insurers pay add up to every loss, to the cent, and nobody's share is negative.
2. A layer pays what comes to it of each loss, after any yearly deductible, until its yearly cap is spent, and then nothing more that year. Just its slice comes to it, unless it drops down or has a deductible cap.
3. The rarity axis never goes beyond 1 in the number of years that I supplied.
4. Every year that I supplied counts once, and a worse year is never shown as more ordinary than a milder one.
5. An offer is marked as becoming cheaper than another exactly where it does, premiums included.
6. A table with a mistake in it is refused, and never drawn as if it were right. That includes a year with `total` in its name, a column of the years that's named as a weight, a limit, a yearly cap or a deductible cap of zero, and a deductible cap on any layer but an offer's lowest, wherever they stand.
7. With up to six offers, neither lines nor rings hide an offer's line. Its color is seen at least every 40 pixels along it, and it stands at its true costs.
8. I'm never left with a shortfall that a higher layer which drops down had room for, in both its limit and its yearly cap.
9. Nothing on the chart is untrue of an offer's terms.
10. A cost that's given for a rarity is where that offer's line stands there, to the cent, premiums included. That includes a cost that a sentence gives "At" a rarity.
11. Rows that a column such as `sim` puts in different simulations are never added into one year. README.md lists those columns.

## Other rules
- What a layer can't pay of a loss because its yearly cap is spent is a shortfall. Higher layers that drop down take it, lowest first, each as far as its own slice leaves room in its limit. The client keeps the rest, under "cap spent". No layer drops down into a deductible or a gap.
- A deductible is for each loss, as the limit is. A layer's deductible counts from zero, and its limit comes on top of that.
- The yearly cap, the deductible cap and the yearly deductible start each year whole, and its losses use them up in the order of their rows.
- Once the client has paid the deductible cap, the rest of the deductible comes to the lowest layer, on top of its limit. It can become a shortfall like anything else that comes to the layer.
- The client pays a yearly deductible out of what comes to the layer, so it takes up room in that loss's limit. It counts toward neither cap, no higher layer takes it over, and it's shown under "deductibles".
- A legend leaves out a term that can never change a figure: a yearly deductible of 0, a deductible cap on a deductible of 0, and dropping down where no lower layer has a yearly cap. The footnote says that no layer drops down only if no legend says that one does.
- A row with no layer is refused if it has anything under `drops_down`, `deductible_cap` or `yearly_deductible`, even `no` or 0.
- Who pays is ranked by each year's total losses, so every offer is shown on the same years. Each offer's cost is ranked by that cost, so two offers' 1-in-100 costs may come from different years.
- N years support 1 in N. The k-th worst year is 1 in N/k, and nothing is extrapolated.
- An offer's cost at 1 in T is that of the rarest year on its line that's no rarer than 1 in T. So at a year's own rarity, where the line steps up, it's the top of the step. Steps under a pixel apart are drawn as one, except those on both sides of a chosen rarity, or of one that a sentence gives costs "At".
- `--at` takes one to eight different whole numbers, in digits alone, with no 0 in front and only commas between them. Any other list is refused before the tables are read. If `--at` is given twice, the last counts, as with the other options.
- A chosen rarity's upright line runs behind the cost lines and the flags. Its label is above them, just left of the line, and is raised where it would meet another. 1 is labeled "1 in 1".
- A row that only might have a comma in an amount, and an amount with an exponent, are read as they stand, so rule 6 doesn't catch them. README.md has examples.
- An amount, a year's total losses and an offer's total premiums can each be at most 10^15, so that cents fit in 64 bits. A negative amount or a fraction of a cent is refused.
- Names of columns, years, offers and layers are compared without regard to case, to spaces around them, to the kind or number of spaces between their words, or to marks that can't be seen. Capitals follow Unicode's default rules, and not Turkish ones. A name with nothing to see is no name. A space in a column's name counts as an underscore.
- A year's name that isn't a whole number in one of README.md's forms is a label, so `1.1` and `1.10` are two years, and `1e5` and `1.5e+05` aren't numbered. Nor is a number too large for 64 bits. Numbered and named years may be mixed.
- Each column of simulations is checked by itself, on rows without a loss too. A cell there with nothing to see is empty.
- A year's rows, or an offer's, needn't be together. Rows of empty cells are skipped.
- A column with no name has to be empty, in either table. That goes for an unnamed column of row numbers too.
- A whole amount from 1 to 999 is refused if the next cell is `000`, or is a layer's term such as `050`, with or without cents, since that's probably one amount with a comma. Written with its cents, as in `12.00,000`, it's accepted. If that next cell is a limit or a cap of zero, the message gives the advice for both mistakes.
- An amount with one to three digits before its point and three after, such as `12.500`, is refused, since the point may mark thousands. `0.500` and `1250.500` are accepted.
- An amount with a plus sign is refused just where it would be without one. So `12,+000` is refused if the second cell is a layer's term, but not if it's a note.
- The offers are refused if they have a named column that isn't known, since it may be a term that matters, or if an offer has two layers of one name.
- The order of an offer's rows never decides whether it's refused.
- The warning about skipped years names only the first number that's skipped.
- Years that tie each have their own rank, in the order of the table. So if the worst years tie, the legend shows the one that's listed last. A rarity is written rounded down, so a sentence says "At" only where the written rarity is exact, and otherwise "Just past".
- An offer also "becomes cheaper" where it pulls ahead after a tie. One that's cheaper from the mildest year on has no mark.
- Crossovers of the same two offers that follow each other within a flag's width share one flag, whose sentence begins with their count, even if their rarities are written alike, and then describes the last. It says that the lead changes only if both offers lead in turn, and otherwise how often the one pulls ahead.
- All cost lines are equally wide. Where they touch, they take turns on top, for 6 pixels each, or 3 where the stretch is short. Those turns are drawn over any ring or dot there. The axis and the flags' stems run behind the lines.
- Where rings or dots would keep a line out of sight for over 30 pixels, it's drawn over them for 3 pixels in every 6.
- With more than 50 years, a bar is the average of neighboring years, apart from the nine worst. The stretch that rests on ten years or fewer has a gray ground.
- Who pays is drawn on an even scale, the same for every offer. The cost scale is compressed, and says so, when the highest cost is over eight times the lowest median cost above zero.
- In the ledger, a name that a spreadsheet would run as a formula gets a ' before it.
- `--out` may not name an input, and a run that fails leaves an earlier output as it was.
