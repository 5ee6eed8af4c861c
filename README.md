# Who Pays in Bad Years

`whopays` shows a business how competing offers of insurance behave, from an ordinary year to a terrible one. It passes each possible year's losses through each offer's layers, and draws an SVG chart with:

- **each offer's cost to the client,** premiums included, against rarity, with a mark wherever one offer becomes cheaper than another
- **who pays under each offer,** shaded by each layer and by what the client keeps: its deductibles, what fell to it once a cap was spent, and what no layer reaches.

Where offers cost the same, or nearly, their line alternates between their colors. A line also shows through the rings that mark crossovers, where they crowd together. So **with up to six offers,** each line's color is seen at least every 40 pixels, though a shared stretch needs about 3 pixels for each color. From the seventh offer on, the colors repeat, in dashed lines, and may not be told apart.

## Running it
Build it with `stet release -o out/whopays`, and try it on the example, which has 500 made-up years and three offers:

    out/whopays example/years.csv example/offers.csv -o out/chart.svg
    out/whopays example/years.csv example/offers.csv --title "Harbor Bakery" --currency € > out/bakery.svg
    out/whopays example/years.csv example/offers.csv --csv -o out/ledger.csv

`--csv` gives the figures in place of the chart: what each payer pays under each offer in each year, to the cent. The exit code is 1 for a mistake in a table, 2 for a wrong option or an unreadable file, and 3 if the output couldn't be written. A million years with four million losses are drawn in about 3 seconds and 350 MB.

## Costs at the rarities that you choose
`--at` takes one to eight different whole numbers, in any order, with commas between them. So write 1 in 1,000 as `1000`.

    out/whopays example/years.csv example/offers.csv --at 10,100,250 -o out/chart.svg

A labeled upright line then crosses "What a year costs the client" at each rarity, and each offer's legend gives its exact cost there, premiums included. With `--csv`, you get just those costs, in place of the ledger:

    $ out/whopays example/years.csv example/offers.csv --at 100 --csv
    one_in,offer,cost_with_premiums
    100,Budget,1871131.36
    100,Standard,1010313.56
    100,Catastrophe,441015.87

A cost is read off the offer's line, which ranks the years by what they cost the client. It can differ from the ledger's row at that rarity, since the ledger ranks them by their losses. Between two years' rarities, it's the more ordinary year's cost. With ten years, 1 in 4 falls between the third costliest (1 in 3.33) and the second (1 in 5), so it gets the third's.

**A rarity beyond the number of years is refused** as a wrong option, since no line reaches it. The example's 500 years allow up to `--at 500`.

## The two tables
Both are CSV, with amounts such as `1250.50`, and no thousands marks. **The years** have a row for each loss, and are all equally likely. List a year without losses too, with an empty loss, or it isn't counted. Other columns are ignored, if they have names.

    year,loss
    1,12000
    1,480000.50
    2,

A row of totals would be drawn as the worst year, so a year is refused if its name contains `total`, as `Grand Total`, `Subtotal` and `2021/22 total` do. Case and marks that can't be seen make no difference. Offers, layers and columns may have `total` in their names. **Other rows of totals, such as `Sum`, get through,** so remove them yourself.

Weights aren't applied, so the years are refused if a column's name contains `probability`, `weight`, `frequency` or `return_period`, or is just `rate`, whatever the column holds. Names are compared in the same way, and a space counts as an underscore. **Other columns of weights, such as `Likelihood`, `Probabilities` or `annual_rate`, get through,** and are ignored as `exchange_rate` is.

**There's a warning whenever the numbered years skip a number,** whatever named years there are, since only the listed years count. Numbering may start anywhere. `1`, `01` and `1.0` are one year. Digits, then `e+` or `E+`, then digits are that whole number, so `1e+05` and `100000` are one year too. A number that's too large for a year is just a name.

Rows with the same year are added together, so **give each simulation's years their own names,** such as `1-1`, `1-2` and `2-1`. The years are refused if one year's rows have different values in a column named `sim`, `simulation`, `trial`, `run`, `sample` or `iteration`, with or without `_id`. The values are compared as years' names are, so `1` and `01` are the same, and empty cells are passed over.

**The offers** have a row for each layer:

    offer,layer,premium,deductible,limit,yearly_cap
    Standard,Primary,105000,10000,240000,500000
    Standard,Excess,42000,250000,750000,
    No insurance,,,,,

A layer pays the part of each loss above its `deductible`, up to its `limit`, until it has paid its `yearly_cap` that year. So Primary covers 10,000 to 250,000 of each loss, and Excess covers 250,000 to 1,000,000. An empty limit or cap is unlimited, and one of zero is refused. A premium, a deductible or a loss may be 0. An offer's layers may leave gaps, which the client keeps, but they may not overlap. NOTES.md has the other rules.

**Two slips in amounts get through,** in either table, since the row may be correct as it stands:
- A comma that leaves a row that looks right. `1,12,500` under `year,loss,note` is a loss of 12 with the note 500, and `A,P,12,500,100,1000` is a layer with a premium of 12.
- An exponent. `1e+05` is 100000, and `1.23457E+11` is taken as exact, though a spreadsheet has probably rounded it.

## Terms that change as the year goes on
The offers may have three more columns, in any place. An empty cell means that the layer lacks the term.
- `drops_down` is `yes` if the layer also takes what layers below it can't pay once their yearly caps are spent. Otherwise it's `no`.
- `deductible_cap` is the most that the client pays of the lowest layer's deductible in a year. It's refused on any other layer, or if it's zero.
- `yearly_deductible` is what the client pays each year, of what comes to this layer, before the layer pays anything.

Every term starts each year whole. Each loss goes up through the layers with its own *shortfall*, which starts at 0. At each layer:
1. Its own slice comes to it.
2. If it drops down, it also takes as much of the shortfall as fits in what its slice leaves of its limit, even if the loss doesn't reach it.
3. With a deductible cap, the client pays what's below the deductible until it has paid that cap. The rest comes to the layer, on top of its limit.
4. Of all that has come to the layer, the client pays whatever remains of the yearly deductible. This counts toward neither cap.
5. The layer pays the rest, up to what remains of its yearly cap. What it can't pay joins the shortfall.

The shortfall left at the top is the client's, under "cap spent", and what it pays in 3 and 4 is under "deductibles". Take this offer, in a year with losses of 400, 300 and 800:

    offer,layer,premium,deductible,limit,yearly_cap,drops_down,deductible_cap,yearly_deductible
    Tower,Primary,50,100,400,500,,150,
    Tower,Umbrella,20,500,600,2000,yes,,40

| Loss | Deductibles | Primary | Umbrella | Cap spent | Why |
|-:|-:|-:|-:|-:|-|
| 400 | 100 | 300 | 0 | 0 | Primary pays its slice. |
| 300 | 90 | 200 | 10 | 0 | The client reaches the deductible cap with 50, so 250 comes to Primary, which has 200 left. Umbrella takes the shortfall of 50, of which the client pays the yearly deductible of 40. |
| 800 | 0 | 0 | 600 | 200 | 500 comes to Primary, which is spent. Umbrella's own slice is 300, so its limit has room for 300 of that shortfall. |

**The order of a year's rows can now matter,** since its losses happen in that order. With the 800 first, Primary still has its cap for the one loss that's too large for Umbrella's limit, and the client keeps 190 in place of 390. So list each year's losses as they happen, and don't sort them by size. The order changes no figure of an offer in which no layer drops down.

## Other limits
- Other columns of simulations, such as `sim_no`, aren't noticed. Nor are mixed currencies, repeated rows or a last cell that's cut short.
- Ditto marks (`"`) quote the text between them, so any rows there are lost.
- A date or `NA` is a year of its own, and `1.000` is year 1.
- Names don't follow Turkish rules for capitals, so `Işık` and `IŞIK` are two names.
- A bar starts halfway from the year before, while the cost line steps up only at the year itself.

## How far to trust it
**Proved,** for any years and offers once they've been read:
- The client's and the layers' shares add up to each loss, and to each year, to the cent. None is negative.
- No layer pays more than its yearly cap. Of one loss, it pays no more than its limit, plus any deductible that the client is spared by a deductible cap.
- A layer that doesn't drop down pays exactly what steps 1, 3, 4 and 5 above give it. One that drops down pays at least that much in a year.
- A layer with no yearly deductible pays something in any year that has a loss above its deductible.
- The client is never left with a shortfall from a loss while a layer that drops down has room in both its limit and its yearly cap. What the client pays as that layer's yearly deductible takes up room in the limit.
- "Uninsured" is exactly what's above the highest layer.
- A year has nothing under "cap spent" unless a layer has paid its whole cap. Where no layer drops down, "cap spent" is exactly what the layers would have paid without their yearly caps.
- An offer is refused if two layers overlap, if a layer above the lowest has a deductible cap, or if its premiums pass 10^15. Once its rows have been read, it's refused for nothing else, whatever their order.
- The years are ranked by their total losses. None is lost or repeated, and each is in exactly one bar.
- An offer's cost is its premiums plus what the client keeps. Its average cost is right to the nearest cent.
- An offer's cost at 1 in T, from `--at`, is that of the rarest year on its line that's no rarer than 1 in T. So fewer than 1 year in T costs more, and at least 1 in T costs that much or more.
- Every place where one offer becomes cheaper than another is found, just once, and no other place is.
- No year, and no tick on the rarity axis, is called rarer than 1 in the number of years.
- The rarity in a sentence such as "Just past 1 in 166, A becomes cheaper than B" is rounded down, by less than 1%. That it says "At" just where nothing was rounded off is only tested.
- A money axis starts at zero, and reaches the highest amount that it's given.

The proofs start after the tables have been read, and stop at the figures. They say nothing of where a shape is drawn or how a number is written, or about a run that stops at one of the checks below. That the axes and rarities are given the right number of years, and the right highest amount, is only tested.

**Checked on every run:** no year, tick or chosen rarity is placed beyond the end of the rarity axis, no cost is given there, and no sum of money overflows.

**Only tested:**
- **The exact shares where a layer drops down.** The rules above on limits and shortfalls are proved for one loss at a time. It's only tested that the year's figures are the sum of those losses' shares, taken in order, and that the lowest layer with room takes a shortfall first. Generated offers with all three terms are compared with a model that goes cent by cent.
- **Reading the tables,** and refusing their other mistakes, which include rows of totals, columns of weights, years that mix simulations, a limit or a cap of zero, and anything but yes or no under `drops_down`. Generated tables are read back with their rows and columns in different orders, and their names spelled in different ways.
- **The picture.** The tests in src/chart/picture/ read the finished SVG by its own labels and legends, for generated tables and for samples of up to 2,000 years. They measure every cost line, ring, flag and shaded band against the proved shares, to a hundredth of a pixel, except that a step or a ring may be merged with one about a pixel to its side. With no such allowance, they find both lines at the costs that a sentence gives "At" a rarity. They also check the legends, the sentences and what the footnote says of dropping down. Latin, Greek and Cyrillic names are tested to fit the page in Arial's widths. Other scripts and typefaces aren't.
- **That no line is hidden.** For up to six generated offers that are alike or close, the tests work out which color ends up on top. They find each offer's in every shared stretch with 3 pixels for each offer, and at least every 40 pixels along its whole line. For offers that run through a band of rings, they check the 40 pixels.
- **`--at`,** apart from working out a cost: reading the list, refusing a wrong one, and putting each cost in the right row. The picture's tests find each line at its legend's cost where an upright crosses it, with no allowance for merged steps, and find that nothing touches an upright's label. A script compares the table and the legends with a separate model's, for up to 250,000 years.
- **The ledger.** A script compares every figure in the built program's ledger with a separate model's, for up to 10,000 years. It checks the chart's sentences and worst bars for up to 250,000.
- **The rest:** the order of years that tie, the warning about skipped years, the exit codes and saving the output.
