import ./money { Amount }
import ./samples { layer, year }

// Pays all of each loss above the deductible.
fn offer(premium: Amount, deductible: Amount) -> Offer {
  Offer("", [layer("", deductible, none, premium: premium)])
}

// Makes a year of each loss.
fn compare(losses: [Amount], offers: [Offer]) -> Comparison {
  Comparison(losses.map(loss => year("", [loss])), offers)
}

test "costs include the premiums, and are ranked by what the client pays" {
  years = [year("one large", [100]), year("many small", [10, 10, 10]), year("quiet", [])]
  outcome = Comparison(years, [offer(5, 10)]).outcomes[0]
  expect outcome.costs == [5, 15, 35]
  expect outcome.average_cost() == 18.33
}

test "between two years' rarities, the cost is the more ordinary year's" {
  outcome = compare([30, 100, 10, 80, 50, 20, 90, 40, 70, 60], [offer(0.01, 100)]).outcomes[0]
  expect List.filled_by(10, at => outcome.cost_at(at + 1))
    == [10.01, 60.01, 70.01, 80.01, 90.01, 90.01, 90.01, 90.01, 90.01, 100.01]
}

test "the cost at a rarity isn't that of the year whose losses are that rare" {
  years = [year("one large", [100]), year("many small", [10, 10, 10]), year("quiet", [])]
  expect Comparison(years, [offer(5, 10)]).outcomes[0].cost_at(3) == 35
}

test "years that tie, and a single year, have a cost at each rarity that they support" {
  expect compare([7, 0, 7, 7], [offer(5, 10)]).outcomes[0].cost_at(each(2, 3, 4)) == 12
  expect compare([7], [offer(5, 10)]).outcomes[0].cost_at(1) == 12
}

test "the average of the largest costs doesn't overflow" {
  most: Amount = 1_000_000_000_000_000
  expect compare(List.filled(100, most), [offer(most, most)]).outcomes[0].average_cost()
    == 2_000_000_000_000_000
}

test "a higher premium pays off once the losses pass it, even by a cent" {
  expect compare([50, 0, 20.01, 20, 19.99], [offer(10, 100), offer(30, 0)]).crossovers()
    == [Crossover { position: 3, cheaper: 1, dearer: 0 }]
}

test "an offer that's always cheaper, or always the same, never becomes cheaper" {
  expect compare([0, 5, 50], [offer(10, 7), offer(each(10, 11), 7)]).crossovers().is_empty()
}

test "offers that start level can part" {
  expect compare([0, 5, 50], [offer(10, 7), offer(10, 8)]).crossovers()
    == [Crossover { position: 2, cheaper: 0, dearer: 1 }]
}

test "an offer can lose its lead and win it back" {
  capped = Offer("", [layer("", 0, none, yearly_cap: 100, premium: 20)])
  expect compare([0, 30, 500], [offer(5, 50), capped]).crossovers() == [
    Crossover { position: 1, cheaper: 1, dearer: 0 },
    Crossover { position: 2, cheaper: 0, dearer: 1 },
  ]
}
