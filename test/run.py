#!/usr/bin/env python3
"""Runs the built program, $PROGRAM, on random tables, and checks it against two models of its own.

Each gives what every part of the ledger pays in a year. `shares_from_sums` is for plain offers, and
checks the program by another route than its own. `shares_by_steps` is for offers with terms that
change as the year goes on, where the order of the losses can matter.
"""
import csv
import io
import math
import os
import random
import re
import subprocess
from bisect import bisect_right
from collections import Counter, namedtuple
from fractions import Fraction
from itertools import permutations
from xml.etree import ElementTree

# Amounts are in cents, and None is an empty cell. An offer's layers run from the lowest up.
TERMS = ["premium", "deductible", "limit", "yearly_cap", "deductible_cap", "yearly_deductible"]
Layer = namedtuple("Layer", ["name", *TERMS, "drops_down"], defaults=[None] * 7)
OFFERS = {
    "Low": [Layer("Primary", 900_000, 50_000, 950_000, 2_000_000)],
    "Tower & <Co>": [
        Layer("Primary", 500_001, 250_000, 750_000, 1_500_033),
        Layer("Excess", 600_000, 2_000_000, None, 90_000_000),
    ],
    "None": [],
    "Changing": [
        Layer("Primary", 700_000, 100_000, 400_000, 900_000, deductible_cap=250_001, yearly_deductible=30_000),
        Layer("First", 200_000, 500_000, 300_000, 700_000, drops_down="yes"),
        Layer("Second", 100_000, 900_000, 600_000, 800_000, yearly_deductible=150_050, drops_down="no"),
        Layer("Umbrella", 150_000, 1_500_000, 1_000_000, 3_000_000, yearly_deductible=70_000, drops_down="yes"),
    ],
}


def dollars(cents):
    return "" if cents is None else f"{cents // 100}.{cents % 100:02}"


def write_tables(year_count):
    rng = random.Random(year_count)
    years = {
        f"y{year}": [int(rng.lognormvariate(12, 1.7)) for _ in range(rng.randrange(9))]
        for year in range(year_count)
    }
    with open("years.csv", "w") as file:
        file.write("year,loss\n")
        for year, losses in years.items():
            file.writelines(f"{year},{dollars(loss)}\n" for loss in losses or [None])
    with open("offers.csv", "w") as file:
        file.write(",".join(["offer", "layer", *TERMS, "drops_down"]) + "\n")
        for offer, layers in OFFERS.items():
            for layer in layers or [Layer("")]:
                terms = [dollars(getattr(layer, term)) for term in TERMS]
                file.write(",".join([offer, layer.name, *terms, layer.drops_down or ""]) + "\n")
    return years


def run(*options):
    command = [os.environ["PROGRAM"], "years.csv", "offers.csv", *options]
    return subprocess.run(command, check=True, stdout=subprocess.PIPE, text=True).stdout


def is_plain(layers):
    """Whether no layer drops down, or has a deductible cap or a yearly deductible."""
    return not any(layer.drops_down == "yes" or layer.deductible_cap or layer.yearly_deductible for layer in layers)


def shares_from_sums(layers, losses):
    """Adds up each layer's slices for the year, and then caps the sum. That's only right for a plain offer."""
    assert is_plain(layers)
    parts = {"deductibles": 0, "cap spent": 0}
    reach = 0
    for layer in layers:
        limit = layer.limit or math.inf
        slices = sum(min(loss - layer.deductible, limit) for loss in losses if loss > layer.deductible)
        parts[layer.name] = min(slices, layer.yearly_cap or math.inf)
        parts["cap spent"] += slices - parts[layer.name]
        parts["deductibles"] += sum(min(loss, layer.deductible) - min(loss, reach) for loss in losses)
        reach = layer.deductible + limit
    parts["uninsured"] = sum(loss - reach for loss in losses if loss > reach)
    return parts


def shares_by_steps(layers, losses):
    """Follows README.md's five steps for each loss at each layer. There has to be a layer."""
    parts = Counter()
    deductible_left = layers[0].deductible_cap or math.inf
    yearly_left = {layer.name: layer.yearly_deductible or 0 for layer in layers}
    for loss in losses:
        shortfall = reach = 0
        for layer in layers:
            limit = layer.limit or math.inf
            comes = min(max(loss - layer.deductible, 0), limit)

            if layer.drops_down == "yes":
                taken = min(shortfall, limit - comes)
                comes, shortfall = comes + taken, shortfall - taken

            below = min(loss, layer.deductible) - min(loss, reach)
            if layer is layers[0]:
                waived = max(below - deductible_left, 0)
                comes, below = comes + waived, below - waived
                deductible_left -= below

            yearly = min(comes, yearly_left[layer.name])
            yearly_left[layer.name] -= yearly
            parts["deductibles"] += below + yearly

            paid = min(comes - yearly, (layer.yearly_cap or math.inf) - parts[layer.name])
            parts[layer.name] += paid
            shortfall += comes - yearly - paid
            reach = layer.deductible + limit
        parts["cap spent"] += shortfall
        parts["uninsured"] += max(loss - reach, 0)
    return parts


def shares(layers, losses):
    """What each part pays, by the model that's meant for this offer."""
    model = shares_from_sums if is_plain(layers) else shares_by_steps
    return model(layers, losses)


def cost(layers, losses):
    parts = shares(layers, losses)
    return sum(losses) + sum(layer.premium - parts[layer.name] for layer in layers)


def check_ledger(years):
    rows = list(csv.DictReader(io.StringIO(run("--csv"))))
    ranked = sorted(years, key=lambda year: sum(years[year]))
    ranks = {year: len(years) - at for at, year in enumerate(ranked)}
    assert list(dict.fromkeys(row["year"] for row in rows)) == ranked
    assert rows[-1]["one_in"] == f"{len(years)}.00"

    paid = Counter()
    for row in rows:
        losses, layers = years[row["year"]], OFFERS[row["offer"]]
        paid[row["year"], row["offer"]] += int(row["pays"].replace(".", ""))
        assert row["one_in"] == dollars(100 * len(years) // ranks[row["year"]]), row
        assert row["losses"] == dollars(sum(losses)), row
        assert row["cost_with_premiums"] == dollars(cost(layers, losses)), row
        assert row["payer"] == ("insurer" if any(layer.name == row["part"] for layer in layers) else "client"), row
        assert row["pays"] == dollars(shares(layers, losses)[row["part"]]), row
    assert dict(paid) == {(year, offer): sum(years[year]) for year in years for offer in OFFERS}


def shown(cents):
    return f"${cents // 100:,}" + (f".{cents % 100:02}" if cents % 100 else "")


def ranked_costs(years):
    return {name: sorted(cost(layers, losses) for losses in years.values()) for name, layers in OFFERS.items()}


def check_crossovers(years, costs, words):
    found = {}
    for a, b in permutations(OFFERS, 2):
        for at in range(1, len(years)):
            if costs[a][at] < costs[b][at] and costs[a][at - 1] >= costs[b][at - 1]:
                found[a, b, shown(costs[a][at]), shown(costs[b][at])] = Fraction(len(years), len(years) - at)

    pattern = r"(At|Just past) 1 in (\S+), (.+?) becomes cheaper than (.+?): (\S+) against (\S+)\.(?= )"
    sentences = re.findall(pattern, words)
    for place, one_in, *crossover in sentences:
        ratio = Fraction(one_in.replace(",", "")) / found[tuple(crossover)]
        assert ratio == 1 if place == "At" else 0.99 < ratio < 1, crossover

    # Close crossovers share a sentence, but how each pair ends up is always told.
    def last_of_each_pair(crossovers):
        return {frozenset(crossover[:2]): tuple(crossover) for crossover in crossovers}

    told = last_of_each_pair(sentence[2:] for sentence in sentences)
    assert told == last_of_each_pair(sorted(found, key=found.get))


def check_worst_bars(years, chart):
    """Each panel's last bar, and the strip below it, are shaded in proportion to what the layers pay."""
    worst = max(years.values(), key=sum)
    stacks, top = [], None
    for rect in chart.findall("{*}rect[@x]"):
        x, y, width, height = (float(rect.get(name)) for name in ["x", "y", "width", "height"])
        if abs(x + width - 780) < 0.02 and rect.get("fill") != "#f3f4f6":
            if top is None or abs(y + height - top) > 0.02:
                stacks.append([])
            red, _, blue = bytes.fromhex(rect.get("fill")[1:])
            stacks[-1].append((blue > red, height))
            top = y

    assert len(stacks) == 2 * len(OFFERS)
    for at, stack in enumerate(stacks):
        layers = list(OFFERS.values())[at // 2]
        payouts = [shares(layers, worst)[layer.name] for layer in layers]
        whole = sum(height for _, height in stack)
        drawn = [height / whole for is_insurer, height in stack if is_insurer]
        for share, paid in zip(drawn, filter(None, payouts), strict=True):
            assert math.isclose(share, paid / sum(worst), abs_tol=0.001), stack


def check_chosen_costs(count, costs):
    """The table and the legends give the cost of the last year that's no rarer than each choice."""
    choices = {1, 2, 7, 100, 250, count // 2 + 1, count - 1, count}
    chosen = sorted(one_in for one_in in choices if 1 <= one_in <= count)
    option = ["--at", ",".join(map(str, reversed(chosen)))]
    rarities = [Fraction(count, count - at) for at in range(count)]

    def cost_at(offer, one_in):
        return costs[offer][bisect_right(rarities, one_in) - 1]

    assert list(csv.reader(io.StringIO(run("--csv", *option)))) == [["one_in", "offer", "cost_with_premiums"]] + [
        [str(one_in), offer, dollars(cost_at(offer, one_in))] for one_in in chosen for offer in OFFERS
    ]

    texts = [text.text for text in ElementTree.fromstring(run(*option)).findall("{*}text")]
    assert [(label, figure) for figure, label in zip(texts, texts[1:]) if label.startswith("Cost at")] == [
        (f"Cost at 1 in {one_in:,}", shown(cost_at(offer, one_in))) for offer in OFFERS for one_in in chosen
    ]


def check_chart(years):
    chart = ElementTree.fromstring(run())
    words = " ".join(text.text for text in chart.findall("{*}text"))
    rarities = [int(digits.replace(",", "")) for digits in re.findall(r"1 in ([\d,]+)", words)]
    assert max(rarities) == len(years)
    costs = ranked_costs(years)
    check_crossovers(years, costs, words)
    check_worst_bars(years, chart)
    check_chosen_costs(len(years), costs)


for year_count in [1, 2, 37, 10_000]:
    years = write_tables(year_count)
    check_ledger(years)
    check_chart(years)

check_chart(write_tables(250_000))
