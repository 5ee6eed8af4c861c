import /src/cover { Offer }
import /src/samples { layer, year }

fn crossing(position: Int, cheaper: Int, dearer: Int) -> Crossover {
  Crossover { position, cheaper, dearer }
}

test "only close crossovers of the same two offers share a flag" {
  marks = Marks(
    [crossing(500, 0, 1), crossing(501, 2, 1), crossing(502, 1, 0), crossing(900, 0, 1)],
    1000,
  )
  expect marks.flags.map(flag => (flag.crossovers.map(one => one.position), flag.lane))
    == [([500, 502], 0), ([501], 1), ([900], 0)]
}

test "a long run of close crossovers has one flag" {
  expect Marks(
    List.filled_by(40, at => crossing(100 + 20 * at, at % 2, 1 - at % 2)),
    1000,
  ).flags.size == 1
}

type Position = Int where 1 <= it < 40
type OfferIndex = Int where 0 <= it < 4

test "every crossover has one flag, and no flag hides another" (
  found: [(Position, OfferIndex, OfferIndex)],
) {
  crossovers =
    found.sorted().map(((position, cheaper, dearer)) => crossing(position, cheaper, dearer))
  flags = Marks(crossovers, 40).flags
  expect flags
      .flat_map(flag => flag.crossovers)
      .sorted_by(one => (one.position, one.cheaper, one.dearer))
    == crossovers
  for at, flag in flags {
    expect flags[..at].all(other => other.lane != flag.lane or flag.x - other.x > 2.0 * flag_radius)
  }
}

test "a flag's sentence says who leads, where, and by how much" {
  years = [year("", [0]), year("", [30]), year("", [500])]
  comparison = Comparison(years, [
    Offer("Open", [layer("", 50, none, premium: 5)]),
    Offer("Capped", [layer("", 0, none, yearly_cap: 100, premium: 20)]),
  ])
  crossovers = comparison.crossovers()
  expect Marks(crossovers, 3).flags[0].sentence(comparison, "$")
    == "At 1 in 1.5, Capped becomes cheaper than Open: $20 against $35."
  expect Flag { crossovers, x: 0.0, lane: 0 }.sentence(comparison, "$")
    == "From 1 in 1.5, the lead changes 2 times. At 1 in 3, Open becomes cheaper than Capped: $55 against $420."
}

test "the lead isn't said to change when one offer only pulls ahead after ties" {
  years = [year("", [0]), year("", [30]), year("", [20, 20]), year("", [50])]
  comparison = Comparison(years, [Offer("None", []), Offer("Cover", [layer("", 20, 1)])])
  expect Flag { crossovers: comparison.crossovers(), x: 0.0, lane: 0 }.sentence(comparison, "$")
    == "From 1 in 1.33, Cover pulls ahead 2 times. At 1 in 4, Cover becomes cheaper than None: $49 against $50."
}
