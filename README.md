# Who Pays in Bad Years

`whopays` helps an insurance broker to show a business how competing offers behave, from an ordinary year to a terrible one. You give it a table of possible years and a table of offers. It passes each year's losses through each offer's layers, and draws an SVG chart of what the client pays and what the insurers pay.

## Running it
Build it, and draw the example, which has 500 made-up years and three offers:

    stet release -o out/whopays
    out/whopays example/years.csv example/offers.csv -o out/chart.svg

Then open out/chart.svg in a browser. Without `-o`, the chart is printed. You can add these options:
- `--title "Harbor Bakery"` and `--currency €` change the chart's title and its sign for money.
- `--csv` writes a ledger in place of the chart, with what each payer pays under each offer in each year, to the cent.
- `--at 10,100,250` marks those rarities on the chart, and puts each offer's exact cost there in its legend. It takes one to eight different whole numbers, in any order, so write 1 in 1,000 as `1000`.

With both `--at` and `--csv`, you get just those costs:

    $ out/whopays example/years.csv example/offers.csv --at 100 --csv
    one_in,offer,cost_with_premiums
    100,Budget,1871131.36
    100,Standard,1010313.56
    100,Catastrophe,441015.87

The exit code is 1 for a mistake in a table, 2 for a wrong option or an unreadable file, and 3 if the output couldn't be written.

## Reading the chart
Years run from ordinary on the left to rare on the right. The k-th worst of N years is "1 in N/k", so the fifth worst of 500 is "1 in 100", and nothing is extrapolated. Figures on a gray ground rest on ten years or fewer.

**The top panel shows what a year costs the client,** which is the premiums plus the losses that it keeps. Each offer has a line, and lower is better. A ring marks where one offer becomes cheaper than another, and a numbered flag leads to a sentence about it. In the example, Budget is the cheapest until about 1 in 7, then Standard is, and Catastrophe is from about 1 in 45.

**Each panel below shows who pays under one offer.** A bar is a year's losses, or an average where years crowd together, and the strip under it gives them as shares of 100%. Each insurer's layer is blue. The client keeps the yellow (deductibles), the orange (what fell to it once a cap was spent) and the red (what no layer reaches). The legend has the worst year's figures.

The lines rank the years by what they cost under each offer, while the bars and the ledger rank them by their losses. So one rarity may mean different years. Between two years' rarities, a line gives the more ordinary year's cost.

## Writing the two tables
Both are CSV, with amounts such as `1250.50` and no thousands marks.

**The years** are all equally likely, and have a row for each loss. Other columns are ignored, if they have names.

    year,loss
    1,12000
    1,480000.50
    2,

List a year without losses too, with an empty loss, or it isn't counted. There's a warning if the numbered years skip a number. Rows with the same year are added together, so give each simulation's years their own names, such as `1-1` and `2-1`.

**The offers** have a row for each layer:

    offer,layer,premium,deductible,limit,yearly_cap
    Standard,Primary,105000,10000,240000,500000
    Standard,Excess,42000,250000,750000,
    No insurance,,,,,

A layer pays the part of each loss above its `deductible`, up to its `limit`, until it has paid its `yearly_cap` that year. So Primary covers 10,000 to 250,000 of each loss, and Excess covers 250,000 to 1,000,000. An empty limit or cap is unlimited. The client keeps any gap between layers.

### Terms that change as the year goes on
The offers may have three more columns, in any place. An empty cell means that the layer lacks the term.
- `drops_down` is `yes` if the layer also takes what spent layers below it can't pay, and otherwise `no`.
- `deductible_cap` is the most that the client pays of the lowest layer's deductible in a year.
- `yearly_deductible` is what the client pays each year, of what comes to this layer, before the layer pays anything.

Every term starts each year whole. Each loss goes up through the layers with its own *shortfall*, which starts at 0. At each layer:
1. Its own slice comes to it.
2. If it drops down, it also takes as much of the shortfall as fits in what its slice leaves of its limit, even if the loss doesn't reach it.
3. With a deductible cap, the client pays what's below the deductible until it has paid that cap. The rest comes to the layer, on top of its limit.
4. Of all that has come to the layer, the client pays whatever remains of the yearly deductible. This counts toward neither cap.
5. The layer pays the rest, up to what remains of its yearly cap. What it can't pay joins the shortfall.

The shortfall left at the top is the client's, under "cap spent", and what it pays in 3 and 4 is under "deductibles".

A year's losses happen in the order of their rows, so **list them as they happen, and don't sort them by size.** The order only changes the figures of an offer in which a layer drops down.

## Limits
**These are refused:**
- A rarity beyond the number of years is a wrong option. The example allows up to `--at 500`.
- An offer's layers may not overlap, only the lowest may have a deductible cap, and their premiums may not pass 10^15. No limit or cap may be zero, though a premium, a deductible or a loss may. `drops_down` takes nothing but yes or no.
- A year's name may not contain `total`, since a row of totals would be drawn as the worst year.
- Weights aren't applied. So no column of the years may have `probability`, `weight`, `frequency` or `return_period` in its name, or be called `rate`.
- A year's rows may not differ in a column named `sim`, `simulation`, `trial`, `run`, `sample` or `iteration`, with or without `_id`.

**These slips get through,** so look for them yourself:
- A row of totals such as `Sum` is drawn as a year. Columns such as `Likelihood`, `Probabilities`, `annual_rate` and `sim_no` are ignored.
- A comma in an amount may leave a row that looks right. `1,12,500` under `year,loss,note` is a loss of 12, and `A,P,12,500,100,1000` has a premium of 12.
- An amount such as `1.23457E+11` is taken as exact, though a spreadsheet has probably rounded it.
- Mixed currencies, repeated rows and a last cell that's cut short aren't noticed.
- Ditto marks (`"`) quote the text between them, so any rows there are lost.
- A date or `NA` is a year of its own, and `1.000` is year 1. A number that's too large for a year is just a name.
- Names don't follow Turkish rules for capitals, so `Işık` and `IŞIK` are two names.

**The chart has limits too:**
- Lines that run together alternate their colors, and show through crowded rings. With up to six offers, each color is seen at least every 40 pixels, though a shared stretch needs about 3 pixels for each. From the seventh offer on, the colors repeat, in dashed lines, and may not be told apart.
- A bar starts halfway from the year before, while the cost line steps up only at the year itself.

A million years with four million losses are drawn in about 3 seconds and 350 MB. NOTES.md has the finer rules.

## How far to trust it
**The figures are proved,** for any years and offers once they've been read:
- The client's and the layers' shares add up to each loss, and to each year, to the cent. None is negative.
- No layer pays more than its yearly cap. Of one loss, it pays no more than its limit, plus any deductible that a deductible cap spares the client.
- A layer that doesn't drop down pays exactly what the five steps give it. One that drops down pays at least as much in a year as it would if it didn't.
- A layer with no yearly deductible pays something in any year that has a loss above its deductible.
- The client is never left with a shortfall from a loss while a layer that drops down has room in both its limit and its yearly cap. What the client pays as that layer's yearly deductible takes up room in the limit.
- "Uninsured" is exactly what's above the highest layer. A year has nothing under "cap spent" unless a layer has paid its whole cap. Where no layer drops down, it's exactly what the yearly caps saved the layers.
- Once its rows have been read, an offer is refused just for an overlap, a misplaced deductible cap or premiums over 10^15, whatever the rows' order.
- The years are ranked by their total losses. None is lost or repeated, and each is in exactly one bar.
- An offer's cost is its premiums plus what the client keeps, and its average is right to the nearest cent.
- Its cost at 1 in T is that of the rarest year on its line that's no rarer than that. So fewer than 1 year in T costs more, and at least 1 in T costs that much or more.
- Every place where one offer becomes cheaper than another is found, just once, and no other place is. The rarity in its sentence is rounded down, by less than 1%.
- No year or tick is called rarer than 1 in the number of years. A money axis starts at zero, and reaches the highest amount that it's given.

**Every run checks** that nothing is placed, and no cost is given, beyond the end of the rarity axis, and that no sum of money overflows. The proofs say nothing of a run that stops at one of these checks.

**The rest is only tested:**
- The exact shares where a layer drops down are compared with a model that goes cent by cent. The rules above on limits and shortfalls are proved for one loss at a time. It's only tested that a year adds up those losses' shares in order, and that the lowest layer with room takes a shortfall first.
- Reading the tables and `--at`, and refusing their other mistakes, are tested on generated input.
- Where shapes are drawn and how numbers are written are tested by reading the finished SVG, for up to 2,000 years. That covers the number of years and the highest amount that the axes are given, the legends, the footnote and when a sentence says "At". Shapes are measured to a hundredth of a pixel, though a step or a ring may be merged with one about a pixel to its side, except where a cost is given from `--at` or "At" a rarity.
- That no line is hidden is tested for up to six offers. In a band of rings, only the 40 pixels are checked.
- Latin, Greek and Cyrillic names are tested to fit the page in Arial. Other scripts and typefaces aren't.
- A script compares the built program with separate models. It checks the ledger for up to 10,000 years, and the sentences, the worst bars and the costs from `--at` for up to 250,000.
- The order of years that tie, the warning, the exit codes and saving the output have tests too.

## Finding the code
src/main.stet is the command. src/input/ reads the tables, src/cover.stet has the five steps, and src/comparison.stet ranks the years and compares the offers. src/chart/ draws the chart, and the tests in src/chart/picture/ read it back. The script is test/run.py. To check a change, run `stet prove --thorough` and then `stet test --thorough --scripts`.
