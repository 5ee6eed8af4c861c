# Notes

## Open questions
- **Does a higher layer drop down when the one below has spent its yearly cap?** Some policies do. Here none does, and the client keeps that slice, so the chart never shows cover that an offer may not give.
- **Is a deductible for each loss, or for the year?** Here it's for each loss, as the limit is. Only the cap is yearly. A layer's deductible counts from zero, and its limit comes on top of that.
- **What makes a year severe?** Where the chart shades who pays, it's the year's total losses, so every offer is shown on the same years. Where it compares offers, each offer's years are ranked by what they cost the client, since many small losses can cost the client more than one large one. So "cheaper at 1 in 100" compares each offer's own 1-in-100 cost, and those may come from different years.
- **How rare a year can N years support?** Here it's 1 in N. The k-th worst year is 1 in N/k, and nothing is extrapolated.

## Rules that must always hold
1. What I keep and what the insurers pay add up to every loss, to the cent, and nobody's share is negative.
2. A layer pays its slice of each loss until its yearly cap is spent, and then nothing more that year.
3. The rarity axis never goes beyond 1 in the number of years that I supplied.
4. Every year that I supplied counts once, and a worse year is never shown as more ordinary than a milder one.
5. An offer is marked as becoming cheaper than another exactly where it does, premiums included.
6. A table with a mistake in it is refused, and never drawn as if it were right.
