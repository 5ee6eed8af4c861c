#!/usr/bin/env python3
"""Runs the built program, $PROGRAM, on random tables, and checks it against a model of its own."""
import csv
import io
import math
import os
import random
import re
import subprocess
from collections import Counter
from itertools import permutations
from xml.etree import ElementTree

# Each layer is (name, premium, deductible, limit, yearly cap), in cents. None is unlimited.
OFFERS = {
    "Low": [("Primary", 900_000, 50_000, 950_000, 2_000_000)],
    "Tower & <Co>": [
        ("Primary", 500_001, 250_000, 750_000, 1_500_033),
        ("Excess", 600_000, 2_000_000, None, 90_000_000),
    ],
    "None": [],
}


def dollars(cents):
    return "" if cents is None else f"{cents // 100}.{cents % 100:02}"


def write_tables(year_count):
    rng = random.Random(year_count)
    years = {
        f"y{year}": [int(rng.lognormvariate(12, 1.7)) for _ in range(rng.randrange(9))]
        for year in range(year_count)
    }
    with open("years.csv", "w") as file:
        file.write("year,loss\n")
        for year, losses in years.items():
            file.writelines(f"{year},{dollars(loss)}\n" for loss in losses or [None])
    with open("offers.csv", "w") as file:
        file.write("offer,layer,premium,deductible,limit,yearly_cap\n")
        for offer, layers in OFFERS.items():
            for name, *terms in layers or [("", None, None, None, None)]:
                file.write(",".join([offer, name, *map(dollars, terms)]) + "\n")
    return years


def run(*options):
    command = [os.environ["PROGRAM"], "years.csv", "offers.csv", *options]
    return subprocess.run(command, check=True, stdout=subprocess.PIPE, text=True).stdout


def payout(layer, losses):
    _, _, deductible, limit, cap = layer
    excesses = [loss - deductible for loss in losses if loss > deductible]
    total = sum(excess if limit is None else min(excess, limit) for excess in excesses)
    return total if cap is None else min(total, cap)


def cost(layers, losses):
    return sum(losses) + sum(layer[1] - payout(layer, losses) for layer in layers)


def kept(layers, losses):
    """What the client keeps, by the ledger's name for each part. The layers run from the lowest up."""
    parts = {"deductibles": 0, "cap spent": 0}
    reach = 0
    for name, premium, deductible, limit, cap in layers:
        parts["deductibles"] += sum(min(loss, deductible) - min(loss, reach) for loss in losses)
        uncapped = payout((name, premium, deductible, limit, None), losses)
        parts["cap spent"] += 0 if cap is None else max(uncapped - cap, 0)
        reach = math.inf if limit is None else deductible + limit
    return parts | {"uninsured": sum(loss - reach for loss in losses if loss > reach)}


def check_ledger(years):
    rows = list(csv.DictReader(io.StringIO(run("--csv"))))
    ranked = sorted(years, key=lambda year: sum(years[year]))
    ranks = {year: len(years) - at for at, year in enumerate(ranked)}
    assert list(dict.fromkeys(row["year"] for row in rows)) == ranked
    assert rows[-1]["one_in"] == f"{len(years)}.00"

    paid = Counter()
    for row in rows:
        losses, layers = years[row["year"]], OFFERS[row["offer"]]
        paid[row["year"], row["offer"]] += int(row["pays"].replace(".", ""))
        assert row["one_in"] == dollars(100 * len(years) // ranks[row["year"]]), row
        assert row["losses"] == dollars(sum(losses)), row
        assert row["cost_with_premiums"] == dollars(cost(layers, losses)), row
        if row["payer"] == "insurer":
            [layer] = [layer for layer in layers if layer[0] == row["part"]]
            assert row["pays"] == dollars(payout(layer, losses)), row
        else:
            assert row["pays"] == dollars(kept(layers, losses)[row["part"]]), row
    assert dict(paid) == {(year, offer): sum(years[year]) for year in years for offer in OFFERS}


def shown(cents):
    return f"${cents // 100:,}" + (f".{cents % 100:02}" if cents % 100 else "")


def check_crossovers(years, words):
    costs = {name: sorted(cost(layers, losses) for losses in years.values()) for name, layers in OFFERS.items()}
    found = {}
    for a, b in permutations(OFFERS, 2):
        for at in range(1, len(years)):
            if costs[a][at] < costs[b][at] and costs[a][at - 1] >= costs[b][at - 1]:
                found[a, b, shown(costs[a][at]), shown(costs[b][at])] = len(years) / (len(years) - at)

    sentences = re.findall(r"At 1 in (\S+), (.+?) becomes cheaper than (.+?): (\S+) against (\S+)\.(?= )", words)
    for one_in, *crossover in sentences:
        assert 0.99 < float(one_in.replace(",", "")) / found[tuple(crossover)] <= 1, crossover

    # Close crossovers share a sentence, but how each pair ends up is always told.
    def last_of_each_pair(crossovers):
        return {frozenset(crossover[:2]): tuple(crossover) for crossover in crossovers}

    told = last_of_each_pair(sentence[1:] for sentence in sentences)
    assert told == last_of_each_pair(sorted(found, key=found.get))


def check_worst_bars(years, chart):
    """Each panel's last bar, and the strip below it, are shaded in proportion to what the layers pay."""
    worst = max(years.values(), key=sum)
    stacks, top = [], None
    for rect in chart.findall("{*}rect[@x]"):
        x, y, width, height = (float(rect.get(name)) for name in ["x", "y", "width", "height"])
        if abs(x + width - 780) < 0.02 and rect.get("fill") != "#f3f4f6":
            if top is None or abs(y + height - top) > 0.02:
                stacks.append([])
            red, _, blue = bytes.fromhex(rect.get("fill")[1:])
            stacks[-1].append((blue > red, height))
            top = y

    assert len(stacks) == 2 * len(OFFERS)
    for at, stack in enumerate(stacks):
        payouts = [payout(layer, worst) for layer in list(OFFERS.values())[at // 2]]
        whole = sum(height for _, height in stack)
        drawn = [height / whole for is_insurer, height in stack if is_insurer]
        for share, paid in zip(drawn, filter(None, payouts), strict=True):
            assert math.isclose(share, paid / sum(worst), abs_tol=0.001), stack


def check_chart(years):
    chart = ElementTree.fromstring(run())
    words = " ".join(text.text for text in chart.findall("{*}text"))
    rarities = [int(digits.replace(",", "")) for digits in re.findall(r"1 in ([\d,]+)", words)]
    assert max(rarities) == len(years)
    check_crossovers(years, words)
    check_worst_bars(years, chart)


for year_count in [1, 2, 37, 10_000]:
    years = write_tables(year_count)
    check_ledger(years)
    check_chart(years)

check_chart(write_tables(250_000))
