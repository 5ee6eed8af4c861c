// Every offer, tried on every year. The chart and the ledger both take their figures from here.
import ./cover { Offer, Shares, adds_up }
import ./money { Money }
import ./years { Year, mildest_first }

// How one offer does. `shares` has an entry for each of the comparison's years, in their order.
pub type Outcome { pub readonly offer: Offer, pub readonly shares: List<Shares> }

fn Outcome.new(offer: Offer, years: [Year]) -> Outcome {
  Outcome { offer, shares: years.map(year => offer.split_year(year)) }
}

// What a year costs the client: the losses that it keeps, and the premiums.
pub fn cost_of(offer: Offer, shares: Shares) -> Money {
  claim result.units
    == shares.kept.deductibles.units
      + shares.kept.cap_spent.units
      + shares.kept.uninsured.units
      + offer.layers.sum(layer => layer.premium.units)

  shares.kept.total() + offer.premium
}

// The years run from the mildest to the worst.
pub type Comparison { pub readonly years: List<Year>, pub readonly outcomes: List<Outcome> }
  claim @years.size >= 1
  claim every at in 1..@years.size { @years[at - 1].total <= @years[at].total }
  claim every outcome in @outcomes {
    outcome.shares.size == @years.size
      and every at, year in @years { adds_up(outcome.shares[at], year.total.units) }
  }

pub fn Comparison.new(take years: List<Year>, offers: [Offer]) -> Comparison {
  require years.size >= 1
  claim is_permutation(result.years, old years)
  claim result.outcomes.map(outcome => outcome.offer) == offers

  ranked = mildest_first(years)
  outcomes = offers.map(offer => Outcome(offer, ranked))
  Comparison { years: ranked, outcomes }
}
