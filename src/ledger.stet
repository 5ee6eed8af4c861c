// The figures behind the chart, as CSV.
import csv
import ./comparison { Comparison, cost_of }
import ./cover { Offer, Shares }
import ./money { Money }
import ./rarity { Rarity }

// Writes a row for each payer under each offer in each year, from the mildest year to the worst.
pub fn write<E>(comparison: Comparison, add: fn([u8]) fails E) {
  var writer = csv.Writer.for_people(',', line_ending: :lf)
  writer.write_row([
    "year", "one_in", "losses", "offer", "cost_with_premiums", "payer", "part", "pays",
  ])

  for at, year in comparison.years {
    one_in = Rarity.at(at, comparison.years.size).one_in().text()
    for outcome in comparison.outcomes {
      cost = cost_of(outcome.offer, outcome.shares[at])
      for (payer, part, amount) in payments(outcome.offer, outcome.shares[at]) {
        writer.write_row([
          year.name,
          one_in,
          year.total.text(),
          outcome.offer.name,
          cost.text(),
          payer,
          part,
          amount.text(),
        ])
      }
    }

    add(writer.take_text())
  }
}

// A short table in place of the ledger, with a row for each offer at each of these rarities.
pub fn costs_at(comparison: Comparison, one_ins: [Int]) -> Text {
  var writer = csv.Writer.for_people(',', line_ending: :lf)
  writer.write_row(["one_in", "offer", "cost_with_premiums"])
  for one_in in one_ins {
    for outcome in comparison.outcomes {
      writer.write_row(["{one_in}", outcome.offer.name, outcome.cost_at(one_in).text()])
    }
  }

  writer.take_text()
}

fn payments(offer: Offer, shares: Shares) -> List<(Text, Text, Money)> {
  var rows: List<(Text, Text, Money)> = [
    ("client", "deductibles", shares.kept.deductibles),
    ("client", "cap spent", shares.kept.cap_spent),
    ("client", "uninsured", shares.kept.uninsured),
  ]
  for at, layer in offer.layers { rows.push(("insurer", layer.name, shares.paid[at])) }
  rows
}
