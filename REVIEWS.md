# Reviews

## 2027-01-09, at 73872d8
One bug was found.

### Bug: one chart gives two costs for an offer at the same rarity
**Input.** 500 years, of which three have a loss of 1,000,000 and the rest have none, and two offers:

    { echo year,loss; seq -f '%g,1000000' 3; seq -f '%g,' 4 500; } > years.csv
    printf 'offer,layer,premium,deductible,limit,yearly_cap\nBare,,,,,\nCovered,All,500,0,,\n' > offers.csv
    whopays years.csv offers.csv --at 166 -o chart.svg

**What it did.** Bare's legend says "Cost at 1 in 166: $0", against Covered's $500. The sentence below the same plot says "At 1 in 166, Covered becomes cheaper than Bare: $500 against $1,000,000." So at 1 in 166 Bare costs both $0 and $1,000,000, and each offer is the cheaper one. There's no warning.

**The right answer.** Bare's line stands at $0 at 1 in 166, and steps up at 1 in 166.67, so the legend is right. The sentence mustn't give $1,000,000 as the cost at 1 in 166, or say that Covered is cheaper there. The ticket for `--at`, and rule 10 in NOTES.md, say that a cost given for a rarity is where the line stands there, to the cent. NOTES.md does say that a rarity is written rounded down, but a client who's shown both figures can't tell that these are two rarities.

**Other cases.** The sentence is the same without `--at`, and then disagrees with `--at 166 --csv`.
- It happens at the rarities that clients ask for. With the loss in 995 of 10,000 years, the same two statements are made of 1 in 10. With 995 of 100,000, they're made of 1 in 100.
- It happens on ordinary tables. For the example's offers on 10,000 years of random losses, the sentence was "At 1 in 74, Catastrophe becomes cheaper than Standard: $335,819.61 against $336,034.64". `--at 74` gave Catastrophe 335798.20 and Standard 333999.44.

### For the owner to decide
Each of these follows README.md or NOTES.md, ends with exit code 0 and no warning, and could mislead a client.
- **Years that restart in each simulation are merged.** Under `sim,year,loss`, the rows `1,1,5` and `2,1,6` are one year with losses of 11, since `sim` is ignored. So 1,000 runs of 10 years would be drawn as 10 enormous years.
- **One year that isn't a plain number turns off the warning about skipped years.** The years `1`, `50` and `100000` get the warning. `1`, `50` and `1e+05`, as some programs write that number, don't. Nor is there one for years left out before the first or after the last, as with just `3` and `4`.
- **A point that marks thousands in a year's number merges two years.** `1.000` is taken as year `1`, and their losses are added, though `1.000` is refused as an amount.
- **"The lead changes 2 times" can be said when it passes once.** If A leads, B ties, A pulls ahead again and B then overtakes, all within one flag, A's pulling ahead counts as a change.
- **The slips that were settled earlier still get through,** as README.md says. A row `Sum,1100` is the worst year, a `Likelihood` column is ignored, `1,12,500` under `year,loss,note` is a loss of 12, and `1.23457E+11` is taken as exact.

The open question in NOTES.md, on a rarity beyond the number of years, behaves as it says.

### What was tried, and was right
- **The figures.** 1,200 generated pairs of tables were compared with a model written for this review. They had 1 to 2,001 years, up to eight offers, all three yearly terms, gaps, shuffled layers, many ties, and losses from a cent to 10^14. The ledger's costs and shares, the `--at` table and the legends' costs at chosen rarities all agreed, and every chart was well-formed XML. README.md's examples are right too.
- **`--at`.** Both ends of its range, eight and nine numbers, repeats, signs, spaces, zeros in front, other digits and huge numbers. Two charts were looked at in a browser, one with neighboring rarities on a flag.
- **Tables.** Thirty spellings of an amount, a byte-order mark, other line ends, stray quotes, short rows, repeated columns, a table pasted twice, the tables swapped, and the ledger piped back in. Names with markup, formulas, line breaks and control characters.
- **Files.** Pipes as inputs, `--out` as a link to an input, a full disk, a missing folder, and a refused run over an earlier output.
- **Size.** With eight rarities, a million years with four million losses took 2.4 seconds for three offers, and 7.4 for twenty. A hundred offers on 10,000 years took 0.6.
