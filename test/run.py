#!/usr/bin/env python3
"""Runs the built program, $PROGRAM, on random tables, and checks it against a model of its own."""
import csv
import io
import os
import random
import subprocess
from collections import Counter

# Each layer is (name, premium, deductible, limit, yearly cap), in cents. None is unlimited.
OFFERS = {
    "Low": [("Primary", 900_000, 50_000, 950_000, 2_000_000)],
    "Tower & <Co>": [
        ("Primary", 500_001, 250_000, 750_000, 1_500_033),
        ("Excess", 600_000, 2_000_000, None, 90_000_000),
    ],
    "None": [],
}


def dollars(cents):
    return "" if cents is None else f"{cents // 100}.{cents % 100:02}"


def write_tables(year_count):
    rng = random.Random(year_count)
    years = {
        f"y{year}": [int(rng.lognormvariate(12, 1.7)) for _ in range(rng.randrange(9))]
        for year in range(year_count)
    }
    with open("years.csv", "w") as file:
        file.write("year,loss\n")
        for year, losses in years.items():
            file.writelines(f"{year},{dollars(loss)}\n" for loss in losses or [None])
    with open("offers.csv", "w") as file:
        file.write("offer,layer,premium,deductible,limit,yearly_cap\n")
        for offer, layers in OFFERS.items():
            for name, *terms in layers or [("", None, None, None, None)]:
                file.write(",".join([offer, name, *map(dollars, terms)]) + "\n")
    return years


def run(*options):
    command = [os.environ["PROGRAM"], "years.csv", "offers.csv", *options]
    return subprocess.run(command, check=True, stdout=subprocess.PIPE, text=True).stdout


def payout(layer, losses):
    _, _, deductible, limit, cap = layer
    excesses = [loss - deductible for loss in losses if loss > deductible]
    total = sum(excess if limit is None else min(excess, limit) for excess in excesses)
    return total if cap is None else min(total, cap)


def cost(layers, losses):
    return sum(losses) + sum(layer[1] - payout(layer, losses) for layer in layers)


def check_ledger(years):
    rows = list(csv.DictReader(io.StringIO(run("--csv"))))
    assert list(dict.fromkeys(row["year"] for row in rows)) == sorted(years, key=lambda y: sum(years[y]))
    assert rows[-1]["one_in"] == f"{len(years)}.00"

    paid = Counter()
    for row in rows:
        losses, layers = years[row["year"]], OFFERS[row["offer"]]
        paid[row["year"], row["offer"]] += int(row["pays"].replace(".", ""))
        assert row["cost_with_premiums"] == dollars(cost(layers, losses)), row
        if row["payer"] == "insurer":
            [layer] = [layer for layer in layers if layer[0] == row["part"]]
            assert row["pays"] == dollars(payout(layer, losses)), row
    assert dict(paid) == {(year, offer): sum(years[year]) for year in years for offer in OFFERS}


for year_count in [1, 2, 37, 10_000]:
    check_ledger(write_tables(year_count))
