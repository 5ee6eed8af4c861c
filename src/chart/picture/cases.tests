// Years and offers to draw, with the figures that a chart of them should show. Those come from
// `split_year`, which is proved, and not from a Comparison.
import random
import /src/comparison { Comparison }
import /src/cover { Ceiling, Layer, Offer }
import /src/money { Amount, Money }
import /src/samples { layer, year }
import /src/years { Year }
import ../page
import ./reading { Panel, panels_of }

pub data Case { years: List<Year>, offers: List<Offer>, one_ins: List<Int> = [] }

pub fn Case.svg(self) -> Text {
  page.svg(Comparison(@years, @offers), "Title", "$", @one_ins)
}

// The panel of costs, and then a panel for each offer.
pub fn Case.panels(self) -> List<Panel> { panels_of(@svg()) }

// What each year costs the client, in cents, from the lowest up.
pub fn Case.costs(self, offer: Offer) -> List<Int> {
  premiums = offer.layers.sum(layer => layer.premium.units)
  @years
    .map(year => premiums + year.total.units - offer.split_year(year).paid.sum(paid => paid.units))
    .sorted()
}

// The cost of the last year, going up, whose rarity isn't beyond 1 in `one_in`.
pub fn Case.cost_at(self, offer: Offer, one_in: Int) -> Int {
  costs = @costs(offer)
  var at = 0
  while costs.size <= one_in * (costs.size - (at + 1)) { at += 1 }
  costs[at]
}

// The knee that NOTES.md's rule gives the cost scale, if that should be compressed.
pub fn Case.knee(self) -> F64? {
  costs = @offers.map(offer => @costs(offer))
  ordinary = try costs.map(ranked => ranked[ranked.size / 2]).filter(median => median > 0).min()
  if costs.any(ranked => ranked[ranked.size - 1] > 8 * ordinary) { F64(ordinary) } else { none }
}

// The case with a rarity chosen for each pick, from those that its years support.
pub fn Case.choosing(self, picks: [u16]) -> Case {
  var one_ins = picks.first_items(8).map(pick => 1 + Int(pick) % @years.size).sorted()
  one_ins.dedup()
  Case { ..self, one_ins }
}

// The case with these of its offers, in this order, and each repeat under a name of its own.
pub fn Case.with_offers(self, picks: [u8]) -> Case {
  offers = List.filled_by(picks.size, at => {
    Offer("O{at}", @offers[Int(picks[at]) % @offers.size].layers)
  })

  Case { ..self, offers }
}

// The amounts are small, so that ties, zeros and spent caps are common.
pub type Small = Int where 0 <= it <= 40
pub type Positive = Small where it > 0

pub data LayerSketch {
  premium: Small,
  gap: Small,
  limit: Positive,
  cap: Positive?,
  changing: Changing?,
}

pub data Changing { drops_down: Bool, yearly_deductible: Small, deductible_cap: Positive? }

pub data Sketch { years: List<List<u8>>, offers: List<List<LayerSketch>> }
  where 1 <= years.size <= 60 and 1 <= offers.size <= 4

fn dollars(count: Int) -> Amount { Money.units(100 * count) }

pub fn Sketch.case(self) -> Case {
  var case = Case { years: [], offers: [] }
  for at, losses in @years {
    case.years.push(year("Y{at}", losses.map(loss => dollars(loss))))
  }

  for stack in @offers {
    var layers = List<Layer>(), reach = 0
    for at, terms in stack.first_items(4) {
      cap = terms.cap.map(cap => dollars(cap))
      deductible = dollars(reach + terms.gap)
      layers.push(layer("L{at}", deductible, dollars(terms.limit), cap, dollars(terms.premium)))
      if terms.changing is some(changing) {
        layers[at].drops_down = changing.drops_down
        layers[at].yearly_deductible = dollars(changing.yearly_deductible)
        if at == 0 {
          layers[at].deductible_cap = changing.deductible_cap.map(most => dollars(most))
        }
      }

      reach += terms.gap + terms.limit
    }

    case.offers.push(Offer("O{case.offers.size}", layers))
  }

  case
}

// A loss is up to `largest` cents, divided by a number up to `spread`.
pub table Losses | largest: Int        | spread: Int {
  steady         | 20_000              | 1
  wild           | 9_000_000           | 300
  vast           | 900_000_000_000_000 | 10_000
}

// A few losses a year, and offers whose lines cross.
pub fn market(year_count: Int, kind: Losses) -> Case {
  var rng = random.new(7), years = List<Year>()
  for at in 0..year_count {
    losses = List.filled_by(rng.below(6), _ => {
      Amount(Money.units(rng.below(kind.largest) / (1 + rng.below(kind.spread))))
    })

    years.push(year("Y{at}", losses))
  }

  offers = [
    Offer("None", []),
    Offer("Tower", [layer("Low", 20, 80, 150, 90.01), layer("High", 150, none, 20_000, 210)]),
    Offer("Capped", [layer("Only", 0, 300, 200, 140)]),
    Offer("Open", [layer("Only", 25, 160, none, 101.50)]),
  ]
  Case { years, offers }
}

// Makes a test run on charts from one year to many, with both kinds of cost scale.
pub fn any_market() -> Case { market(each(1, 2, 11, 50, 51, 2000), each(Losses.all)) }

// Of 2,000 years, this many have the same loss, and the rest have none.
pub fn cliff(bad_years: Int) -> List<Year> {
  List.filled_by(2000, at => year("Y{at}", if at < bad_years { [1000] } else { [] }))
}

// The lead changes at every year, since the policy only pays off in those with two losses.
pub fn seesaw(year_count: Int) -> Case {
  years = List.filled_by(year_count, at => {
    year("Y{at}", [dollars(100 + 10 * at)] + List.filled(at % 2, dollars(2)))
  })

  Case { years, offers: [Offer("None", []), Offer("Policy", [layer("Only", 0, 2, none, 3)])] }
}

// How a policy does against no insurance, in a year with this many losses.
pub table Standing | loss_count: Int {
  dearer           | 1
  level            | 2
  cheaper          | 3
}

// The mildest years have these standings, and enough years follow that their crossovers are close.
pub fn contest(standings: [Standing]) -> Case {
  years = List.filled_by(standings.size + 30, at => {
    count = standings.get(at)?.loss_count else Standing.level.loss_count
    year("Y{at}", List.filled(count, dollars(60 * (at + 1) / count)))
  })

  Case { years, offers: [Offer("None", []), Offer("Policy", [layer("Only", 0, 1, none, 2)])] }
}

// Offers that differ only in their premiums.
pub fn quotes(premiums: [Amount]) -> Case {
  Case {
    years: [year("1", []), year("2", [200]), year("3", [900]), year("4", [5000])],
    offers: List.filled_by(premiums.size, at => {
      Offer("O{at}", [layer("P", 100, 1000, premium: premiums[at])])
    }),
  }
}

// Six offers on nearly the same terms, whose lines keep meeting and parting.
pub fn close_quotes(seed: u64) -> Case {
  var rng = random.new(seed)
  years = List.filled_by(2 + rng.below(120), at => {
    year("Y{at}", List.filled_by(rng.below(4), _ => dollars(rng.below(150))))
  })

  offers = List.filled_by(6, at => {
    (deductible, limit) = (dollars(30 + 5 * rng.below(3)), dollars(50 + 10 * rng.below(3)))
    cap = dollars(100 + 20 * rng.below(3))
    Offer("O{at}", [layer("Only", deductible, limit, cap, dollars(40 + 2 * rng.below(4)))])
  })

  Case { years, offers }
}

// Offers whose premiums differ from `premium` by these many dollars, on years that each cost `rise`
// dollars more than the last. The first offer has a limit, so it's dearer than the second in the
// years with odd numbers.
pub fn tying_pair(
  year_count: Int,
  rise: Int,
  differences: [Int],
  premium: Int = 50_000,
  deductible: Int = 1_000_000,
  first_year: Int = 0,
) -> Case {
  years = List.filled_by(year_count, at => {
    number = first_year + at
    year("Y{at}", [dollars(rise * number), dollars(2 * deductible + 50 * (number % 2))])
  })

  offers = List.filled_by(differences.size, at => {
    limit: Ceiling? = if at == 0 { dollars(deductible) } else { none }
    only = layer("Only", dollars(deductible), limit, none, dollars(premium + differences[at]))
    Offer("O{at}", [only])
  })

  Case { years, offers }
}

// Two offers whose rings run together, and up to four more within about 8 pixels of them.
pub fn ring_band(seed: u64) -> Case {
  var rng = random.new(seed)
  others = List.filled_by(1 + rng.below(4), _ => 1000 * (rng.below(81) - 40))
  var case = tying_pair(60 + rng.below(240), 100 + rng.below(3000), [0, 0] + others)
  rng.shuffle(edit case.offers)
  case
}
