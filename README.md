# Who Pays in Bad Years

`whopays` shows a business how competing offers of insurance behave, from an ordinary year to a terrible one. It passes each possible year's losses through each offer's layers, and draws an SVG chart with:

- **each offer's cost to the client,** premiums included, against rarity, with a mark wherever one offer becomes cheaper than another
- **who pays under each offer,** shaded by each layer and by what the client keeps: its deductibles, what fell to it once a cap was spent, and what no layer reaches.

## Running it
Build it with `stet release -o out/whopays`, and try it on the example, which has 500 made-up years and three offers:

    out/whopays example/years.csv example/offers.csv -o out/chart.svg
    out/whopays example/years.csv example/offers.csv --title "Harbor Bakery" --currency € > out/bakery.svg
    out/whopays example/years.csv example/offers.csv --csv -o out/ledger.csv

`--csv` gives the figures in place of the chart: what each payer pays under each offer in each year, to the cent. The exit code is 1 for a mistake in a table, 2 for a wrong option or an unreadable file, and 3 if the output couldn't be written. A million years with four million losses are drawn in about 3 seconds and 350 MB.

## The two tables
Both are CSV, with amounts such as `1250.50`. **The years** have a row for each loss, and are all equally likely. List a year without losses too, with an empty loss, or it isn't counted. Other columns are ignored, if they have names.

    year,loss
    1,12000
    1,480000.50
    2,

**The offers** have a row for each layer:

    offer,layer,premium,deductible,limit,yearly_cap
    Standard,Primary,105000,10000,240000,500000
    Standard,Excess,42000,250000,750000,
    No insurance,,,,,

A layer pays the part of each loss above its `deductible`, up to its `limit`, until it has paid its `yearly_cap` that year. So Primary covers 10,000 to 250,000 of each loss, and Excess covers 250,000 to 1,000,000. An empty limit or cap is unlimited. An offer's layers may leave gaps, which the client keeps, but they may not overlap. NOTES.md says how the open questions were decided.

## How far to trust it
**Proved,** for any years and offers once they've been read:
- The client's and the layers' shares add up to each loss, and to each year, to the cent. None is negative.
- A layer pays exactly its slice of each loss until its yearly cap is spent, and never more than the cap.
- Ranking the years loses and repeats none, and puts them in order of their total losses.
- An offer's cost is its premiums plus what the client keeps. The crossovers that are found are exactly the places where one offer's ranked cost goes below another's.
- No tick on the rarity axis, and no rarity worked out for a year, is beyond 1 in the number of years.

**Checked on every run:** nothing is placed beyond the end of the rarity axis, and no sum of money overflows.

**Only tested:** reading the tables and refusing mistakes, the average cost, and turning the figures into CSV and SVG, which includes the shading, the labels and the marks. A script compares the built program's ledger and chart with a separate model's figures.
