# Reviews

## 2027-01-09, at 73872d8
One bug was found.

### Bug: one chart gives two costs for an offer at the same rarity
**Input.** 500 years, of which three have a loss of 1,000,000 and the rest have none, and two offers:

    { echo year,loss; seq -f '%g,1000000' 3; seq -f '%g,' 4 500; } > years.csv
    printf 'offer,layer,premium,deductible,limit,yearly_cap\nBare,,,,,\nCovered,All,500,0,,\n' > offers.csv
    whopays years.csv offers.csv --at 166 -o chart.svg

**What it did.** Bare's legend says "Cost at 1 in 166: $0", against Covered's $500. The sentence below the same plot says "At 1 in 166, Covered becomes cheaper than Bare: $500 against $1,000,000." So at 1 in 166 Bare costs both $0 and $1,000,000, and each offer is the cheaper one. There's no warning.

**The right answer.** Bare's line stands at $0 at 1 in 166, and steps up at 1 in 166.67, so the legend is right. The sentence mustn't give $1,000,000 as the cost at 1 in 166, or say that Covered is cheaper there. The ticket for `--at`, and rule 10 in NOTES.md, say that a cost given for a rarity is where the line stands there, to the cent. NOTES.md does say that a rarity is written rounded down, but a client who's shown both figures can't tell that these are two rarities.

**Other cases.** The sentence is the same without `--at`, and then disagrees with `--at 166 --csv`.
- It happens at the rarities that clients ask for. With the loss in 995 of 10,000 years, the same two statements are made of 1 in 10. With 995 of 100,000, they're made of 1 in 100.
- It happens on ordinary tables. For the example's offers on 10,000 years of random losses, the sentence was "At 1 in 74, Catastrophe becomes cheaper than Standard: $335,819.61 against $336,034.64". `--at 74` gave Catastrophe 335798.20 and Standard 333999.44.

### For the owner to decide
Each of these follows README.md or NOTES.md, ends with exit code 0 and no warning, and could mislead a client.
- **Years that restart in each simulation are merged.** Under `sim,year,loss`, the rows `1,1,5` and `2,1,6` are one year with losses of 11, since `sim` is ignored. So 1,000 runs of 10 years would be drawn as 10 enormous years.
- **One year that isn't a plain number turns off the warning about skipped years.** The years `1`, `50` and `100000` get the warning. `1`, `50` and `1e+05`, as some programs write that number, don't. Nor is there one for years left out before the first or after the last, as with just `3` and `4`.
- **A point that marks thousands in a year's number merges two years.** `1.000` is taken as year `1`, and their losses are added, though `1.000` is refused as an amount.
- **"The lead changes 2 times" can be said when it passes once.** If A leads, B ties, A pulls ahead again and B then overtakes, all within one flag, A's pulling ahead counts as a change.
- **The slips that were settled earlier still get through,** as README.md says. A row `Sum,1100` is the worst year, a `Likelihood` column is ignored, `1,12,500` under `year,loss,note` is a loss of 12, and `1.23457E+11` is taken as exact.

The open question in NOTES.md, on a rarity beyond the number of years, behaves as it says.

### What was tried, and was right
- **The figures.** 1,200 generated pairs of tables were compared with a model written for this review. They had 1 to 2,001 years, up to eight offers, all three yearly terms, gaps, shuffled layers, many ties, and losses from a cent to 10^14. The ledger's costs and shares, the `--at` table and the legends' costs at chosen rarities all agreed, and every chart was well-formed XML. README.md's examples are right too.
- **`--at`.** Both ends of its range, eight and nine numbers, repeats, signs, spaces, zeros in front, other digits and huge numbers. Two charts were looked at in a browser, one with neighboring rarities on a flag.
- **Tables.** Thirty spellings of an amount, a byte-order mark, other line ends, stray quotes, short rows, repeated columns, a table pasted twice, the tables swapped, and the ledger piped back in. Names with markup, formulas, line breaks and control characters.
- **Files.** Pipes as inputs, `--out` as a link to an input, a full disk, a missing folder, and a refused run over an earlier output.
- **Size.** With eight rarities, a million years with four million losses took 2.4 seconds for three offers, and 7.4 for twenty. A hundred offers on 10,000 years took 0.6.

## 2027-01-09, a second review, at ddcbe31
Three more bugs were found, and the last two are small. The bug above is still open. Each run below ends with exit code 0 and no warning.

### Bug 1: the rings of two offers hide a third offer's line
**Input.** 200 years of small claims, two offers that differ only in their limit, and a third that's 1.6% dearer:

    { echo year,loss; for y in $(seq 200); do echo $y,$((y % 2 ? 4150 : 200)); yes $y,200 | head -$y; done; } > years.csv
    printf 'offer,layer,premium,deductible,limit,yearly_cap\nDear,P,1016000,100,,\nLimited,P,1000000,100,4000,\nFull,P,1000000,100,,\n' > offers.csv
    whopays years.csv offers.csv -o chart.svg

**What it did.** Full pulls ahead of Limited 94 times under one flag, and those rings merge into a dark band over Dear's line. In Chromium, Dear's purple can't be seen for the first 138 of the plot's 680 pixels. That's from "Every year" to 1 in 2.9, or about two years in three. The band is nearly Full's color. With the rings taken out of the SVG, Dear's line shows all along.

**The right answer.** Dear's color is seen along that stretch. Rule 7 in NOTES.md says that with up to six offers, no offer's line is hidden by the others.

**Other cases.** It takes two offers that cross or tie often, and a third about 3 pixels away. On 1,000 random years of about 300 claims each, a line was lost for 69 pixels. On 600 random tables with up to 20 claims a year, the longest stretch under rings was about 20 pixels.

### Bug 2: a Turkish name in capitals splits one offer into two
**Input.**

    printf 'offer,layer,premium,deductible,limit,yearly_cap\nIşık Sigorta,P,100000,10000,240000,\nIŞIK SİGORTA,X,40000,250000,5000000,\n' > offers.csv
    whopays example/years.csv offers.csv --at 100 --csv

**What it did.** It gave two offers with one layer each, which cost 1713313.56 and 719833.94.

**The right answer.** One offer that costs 236421.70, as when both rows are spelled alike. The second name is the first in capitals, and NOTES.md says that names are compared without regard to case.

### Bug 3: a plus sign gets a thousands mark past its check
**Input.** The row `1,+12.500` under `year,loss`, or `1,+12,000` under `year,loss,note`.

**What it did.** It read a loss of 12.50 from the first, and of 12 from the second.

**The right answer.** Both are refused, as they are without the sign. NOTES.md refuses an amount with one to three digits before its point and three after, and a whole amount from 1 to 999 whose next cell is `000`.

### For the owner to decide
- **A change of the lead can go unsaid,** where a flag's first and last crossovers round to the same rarity. Take 100,000 years, of which 992 have a loss of 3,000,000, 8 have one of 1,000,000 and the rest have none, and the offers `High,X,100,1000000,,` and `Low,P,500,0,1000000,`. The only sentence is "At 1 in 100, High becomes cheaper than Low". But High was cheaper already, and at 1 in 100 it's Low that overtakes, at $500 against $1,000,100. Of 600 random charts, 28 left out a change in this way. It's best weighed along with the first review's bug.
- **The bars and the cost line disagree between two years' rarities.** A bar starts halfway from the year before, and the line steps up only at the year itself. Take 250 years, one with a loss of 1,000,000 and the rest with 1,000, no insurance, and `--at 200`. The legend gives $1,000, and the bar straight below the upright shows the client paying $1,000,000.
- **A table that's cut short in its last cell is drawn.** With the last 4 bytes gone from the example's offers, a cap of 3500000 is 3500, and Catastrophe's cost at 1 in 500 goes from 695611.98 to 2895155.06. The only sign is the missing line end.
- **Anything under `year` is a year.** All the rows with `NA` are added into one year, and each date, such as `2021-03-04`, is a year of its own.
- **Ignored columns can show that the losses are wrong.** Rows that are pasted twice without their header double the losses, even with the same `event_id`. Losses marked USD and JPY under `currency` are added.
- **Ditto marks swallow a row.** Under `year,loss,note`, the rows `1,200,"` and `2,900,"` are valid CSV for one row, so the loss of 900 is dropped.

### What was tried, and was right
- **The sentences and averages.** On 600 random tables, with 200 to 10,000 years and three to six close quotes, the offers and amounts in all 7,685 sentences matched a model written for this review. So did every average cost.
- **"As before".** On those tables, the chart and the ledger without `--at` were byte for byte those of 7e09da8.
- **Files and options.** `--out` as a private file, a hard link to an input, a dangling link, a device and a folder. Two runs saving to one file at once. A run that was killed while saving kept the earlier output, though it left a hidden `.saving~` file. UTF-16, Windows-1252 and semicolons are refused. Odd titles and currencies gave well-formed SVG.
- **Other shapes of input.** One year with two million losses, a million named years that tie, 2,000 layers and 2,000 columns each took under 2 seconds. A million years' ledger took 9, and a chart of 300 offers took 20.
