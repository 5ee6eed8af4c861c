# Who Pays in Bad Years

`whopays` shows a business how competing offers of insurance behave, from an ordinary year to a terrible one. It passes each possible year's losses through each offer's layers, and draws an SVG chart with:

- **each offer's cost to the client,** premiums included, against rarity, with a mark wherever one offer becomes cheaper than another
- **who pays under each offer,** shaded by each layer and by what the client keeps: its deductibles, what fell to it once a cap was spent, and what no layer reaches.

Where offers cost the same, or nearly, their line alternates between their colors. So **with up to six offers,** no line hides another, though a shared stretch needs about 3 pixels for each color. From the seventh offer on, the colors repeat, in dashed lines, and may not be told apart.

## Running it
Build it with `stet release -o out/whopays`, and try it on the example, which has 500 made-up years and three offers:

    out/whopays example/years.csv example/offers.csv -o out/chart.svg
    out/whopays example/years.csv example/offers.csv --title "Harbor Bakery" --currency € > out/bakery.svg
    out/whopays example/years.csv example/offers.csv --csv -o out/ledger.csv

`--csv` gives the figures in place of the chart: what each payer pays under each offer in each year, to the cent. The exit code is 1 for a mistake in a table, 2 for a wrong option or an unreadable file, and 3 if the output couldn't be written. A million years with four million losses are drawn in about 3 seconds and 350 MB.

## The two tables
Both are CSV, with amounts such as `1250.50`, and no thousands marks. **The years** have a row for each loss, and are all equally likely. List a year without losses too, with an empty loss, or it isn't counted. Other columns are ignored, if they have names.

    year,loss
    1,12000
    1,480000.50
    2,

A row of totals would be drawn as the worst year, so a year is refused if its name contains `total`, as `Grand Total`, `Subtotal` and `2021/22 total` do. Case and marks that can't be seen make no difference. Offers, layers and columns may have `total` in their names. **Other rows of totals, such as `Sum`, get through,** so remove them yourself.

Weights aren't applied, so the years are refused if a column's name contains `probability`, `weight`, `frequency` or `return_period`, or is just `rate`, whatever the column holds. Names are compared in the same way, and a space counts as an underscore. **Other columns of weights, such as `Likelihood`, `Probabilities` or `annual_rate`, get through,** and are ignored as `exchange_rate` is.

**The offers** have a row for each layer:

    offer,layer,premium,deductible,limit,yearly_cap
    Standard,Primary,105000,10000,240000,500000
    Standard,Excess,42000,250000,750000,
    No insurance,,,,,

A layer pays the part of each loss above its `deductible`, up to its `limit`, until it has paid its `yearly_cap` that year. So Primary covers 10,000 to 250,000 of each loss, and Excess covers 250,000 to 1,000,000. An empty limit or cap is unlimited, and one of zero is refused. A premium, a deductible or a loss may be 0. An offer's layers may leave gaps, which the client keeps, but they may not overlap. NOTES.md has the other rules.

**Two slips in amounts get through,** in either table, since the row may be correct as it stands:
- A comma that leaves a row that looks right. `1,12,500` under `year,loss,note` is a loss of 12 with the note 500, and `A,P,12,500,100,1000` is a layer with a premium of 12.
- An exponent. `1e+05` is 100000, and `1.23457E+11` is taken as exact, though a spreadsheet has probably rounded it.

## How far to trust it
**Proved,** for any years and offers once they've been read:
- The client's and the layers' shares add up to each loss, and to each year, to the cent. None is negative.
- A layer pays exactly its slice of each loss until its yearly cap is spent, and never more than the cap. It pays something in any year with a loss above its deductible.
- The client's share is divided exactly. "Uninsured" is what's above the highest layer, "cap spent" is what the layers would have paid but for their caps, and "deductibles" is the rest. A year has nothing under "cap spent" unless a layer has paid its whole cap.
- Layers are refused as an offer just when two of them overlap or their premiums pass 10^15, whatever their order.
- Ranking the years loses and repeats none, and puts them in order of their total losses. Grouping them into bars puts each in exactly one.
- An offer's cost is its premiums plus what the client keeps, and its average is right to the nearest cent.
- The crossovers that are found are exactly the places where one offer's ranked cost goes below another's, each once, from ordinary years to rare.
- No tick on the rarity axis, and no rarity worked out for a year, is beyond 1 in the number of years. The figure for a label is rounded down, by less than 1%.
- A money axis's ticks rise from zero to at least the amount that it's asked to reach.

The proofs start after the tables have been read, and stop at the figures. They say nothing of where a shape is drawn or how a number is written, or about a run that stops at one of the checks below. That each axis and rarity is given the right number of years is only tested.

**Checked on every run:** no year or tick is placed beyond the end of the rarity axis, and no sum of money overflows.

**Only tested:**
- **Reading the tables,** and refusing their other mistakes, which include rows of totals, columns of weights, and a limit or a cap of zero. Generated tables are read back with their rows and columns in different orders, and their names spelled in different ways.
- **The picture.** src/chart/picture.tests reads the finished SVG by its own labels and legends, for generated tables and for samples of up to 2,000 years. It measures every cost line, ring, flag and shaded band against the proved shares, to a hundredth of a pixel, except that a step or a ring may be merged with one about a pixel to its side. It also checks the legends and the sentences. Latin, Greek and Cyrillic names are tested to fit the page in Arial's widths. Other scripts and typefaces aren't.
- **That no line is hidden.** For up to six generated offers that are alike or close, the tests work out which color ends up on top. They find each offer's in every shared stretch with 3 pixels for each offer, and at least every 40 pixels along it.
- **The ledger.** A script compares every figure in the built program's ledger with a separate model's, for up to 10,000 years. It checks the chart's sentences and worst bars for up to 250,000.
- **The rest:** the order of years that tie, the warning about skipped years, the exit codes and saving the output.
