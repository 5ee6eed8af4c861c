// Every offer, tried on every year. The chart and the ledger both take their figures from here.
import ./cover { Offer, Shares, adds_up }
import ./money { Money }
import ./rarity
import ./years { Year, mildest_first }

// How one offer does. `shares` has an entry for each of the comparison's years, in their order.
// `costs` is ranked separately, since the year that costs the client most may not be the one with
// the largest losses.
pub type Outcome {
  pub readonly offer: Offer,
  pub readonly shares: List<Shares>,
  pub readonly costs: List<Money>,
}
  claim is_permutation(@costs, @shares.map(shares => cost_of(@offer, shares)))
  claim every at in 1..@costs.size { @costs[at - 1] <= @costs[at] }
  claim every cost in @costs { cost >= @offer.premium }

fn Outcome.new(offer: Offer, years: [Year]) -> Outcome {
  shares = years.map(year => offer.split_year(year))
  Outcome { offer, shares, costs: shares.map(year => cost_of(offer, year)).sorted() }
}

// Rounded to the nearest cent.
pub fn Outcome.average_cost(self) -> Money {
  claim 2 * (result.units * @costs.size - @costs.sum(cost => cost.units)).abs() <= @costs.size

  var cents: i128 = 0
  for cost in @costs { cents += cost.units }
  Money.units(Int((cents + @costs.size / 2) / @costs.size))
}

// The cost at 1 in `one_in`. Between two years' rarities, it's the more ordinary year's.
pub fn Outcome.cost_at(self, one_in: Int) -> Money {
  require 1 <= one_in <= @costs.size

  // The k-th costliest of N years is 1 in N / k, and its cost holds until the next one's rarity.
  claim every rank in 1..=@costs.size {
    if (rank - 1) * one_in < @costs.size <= rank * one_in { result == @costs[@costs.size - rank] }
  }

  // The client is neither lulled nor alarmed: fewer than 1 year in `one_in` costs more, and at
  // least 1 in `one_in` costs this much or more.
  claim @costs.count(cost => cost > result) * one_in < @costs.size
  claim @costs.count(cost => cost >= result) * one_in >= @costs.size

  @costs[rarity.position_at(one_in, @costs.size)]
}

// What a year costs the client: the losses that it keeps, and the premiums.
pub fn cost_of(offer: Offer, shares: Shares) -> Money {
  claim result.units
    == shares.kept.deductibles.units
      + shares.kept.cap_spent.units
      + shares.kept.uninsured.units
      + offer.layers.sum(layer => layer.premium.units)

  shares.kept.total() + offer.premium
}

// The years run from the mildest to the worst.
pub type Comparison { pub readonly years: List<Year>, pub readonly outcomes: List<Outcome> }
  claim @years.size >= 1
  claim every at in 1..@years.size { @years[at - 1].total <= @years[at].total }
  claim every outcome in @outcomes {
    outcome.shares.size == @years.size
      and outcome.costs.size == @years.size
      and every at, year in @years { adds_up(outcome.shares[at], year.total.units) }
  }

pub fn Comparison.new(take years: List<Year>, offers: [Offer]) -> Comparison {
  require years.size >= 1
  claim is_permutation(result.years, old years)
  claim result.outcomes.map(outcome => outcome.offer) == offers
  claim every outcome in result.outcomes {
    every at, year in result.years { outcome.shares[at] == outcome.offer.split_year(year) }
  }

  ranked = mildest_first(years)
  outcomes = offers.map(offer => Outcome(offer, ranked))
  Comparison { years: ranked, outcomes }
}

// At this position in their ranked costs, one offer costs less than another, and at the position
// before it didn't. `cheaper` and `dearer` are indexes of the comparison's outcomes.
pub data Crossover { position: Int, cheaper: Int, dearer: Int }

spec fn is_crossover(outcomes: [Outcome], position: Int, cheaper: Int, dearer: Int) -> Bool {
  if not (0 <= cheaper < outcomes.size and 0 <= dearer < outcomes.size) { return false }
  ours = outcomes[cheaper].costs
  theirs = outcomes[dearer].costs
  1 <= position < min(ours.size, theirs.size)
    and ours[position] < theirs[position]
    and not (ours[position - 1] < theirs[position - 1])
}

spec fn comes_before(one: Crossover, other: Crossover) -> Bool {
  (one.position, one.cheaper, one.dearer) < (other.position, other.cheaper, other.dearer)
}

// Whether `found` holds just the crossovers that come before this point of the search.
spec fn is_complete_before(
  found: [Crossover],
  outcomes: [Outcome],
  position: Int,
  cheaper: Int,
  dearer: Int,
) -> Bool {
  every one: Crossover {
    found.has(one)
      == (is_crossover(outcomes, one.position, one.cheaper, one.dearer)
        and (one.position, one.cheaper, one.dearer) < (position, cheaper, dearer))
  }
}

// Finds each place where any offer becomes cheaper than any other, from ordinary years to rare.
pub fn Comparison.crossovers(self) -> List<Crossover> {
  claim every found: Crossover {
    result.has(found) == is_crossover(@outcomes, found.position, found.cheaper, found.dearer)
  }

  // The marks rely on this order, and would count a repeat as another change of the lead.
  claim every at in 1..result.size { comes_before(result[at - 1], result[at]) }

  var crossovers = List<Crossover>()
  for position in 1..@years.size {
    for cheaper, ours in @outcomes {
      for dearer, theirs in @outcomes {
        invariant is_complete_before(crossovers, @outcomes, position, cheaper, dearer)

        if ours.costs[position] < theirs.costs[position]
            and ours.costs[position - 1] >= theirs.costs[position - 1] {
          crossovers.push(Crossover { position, cheaper, dearer })
        }
      }
    }
  }

  crossovers
}
