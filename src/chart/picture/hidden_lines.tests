// Checks that each offer's color can be seen along its line, whatever is drawn over it.
import /src/cover { Offer }
import /src/money { Money }
import /src/samples { layer, year }
import ./cases { Case, Losses, Sketch, close_quotes, market, quotes, ring_band, seesaw, tying_pair }
import ./chosen_rarities { check_chosen_costs }
import ./cost_lines { check_costs }
import ./marks { check_marks }
import ./reading { is_near }
import ./screen { Screen, stride, walk }

// A color needs some room to be seen, and a reader shouldn't have to look far for it.
const length_for_each_color = 3.0
const longest_unseen = 40.0

data Place { offer: Text, x: F64, y: F64, is_shared: Bool, is_seen: Bool }

// Follows each offer's line, and notes where its color shows, whatever is drawn over it, and where
// another's line lies on any of its width. It looks at this many places across the line.
fn follow_lines(case: Case, looks: Int = 3) -> List<List<Place>> {
  panel = case.panels()[0]
  screen = Screen(panel.shapes)
  case.offers.map(offer => {
    color = panel.color_of(offer.name)
    line = panel.line_of(offer.name)
    others = Screen(
      case.offers.filter(other => other.name != offer.name).map(other => panel.line_of(other.name))
    )

    // Lines only go right and up, so a diagonal always crosses them.
    edge = line.number("stroke-width") / 2.0 - 0.5
    across = List.filled_by(looks, at => edge * (2.0 * F64(at) / F64(looks - 1) - 1.0))
    walk(line).map(((x, y)) => {
      is_shared = across.any(by => others.color_at(x + by, y + by) is not none)
      is_seen = across.any(by => screen.shows(color, x + by, y + by))
      Place { offer: offer.name, x, y, is_shared, is_seen }
    })
  })
}

fn ends_of(stretches: [[Place]]) -> List<(Place, Place)> {
  stretches.map(stretch => (stretch[0], stretch[stretch.size - 1]))
}

fn check_seen_often(places: [Place]) {
  unseen = places.split_where(place => place.is_seen)
  expect ends_of(unseen.filter(stretch => stride * F64(stretch.size) > longest_unseen)) == []
}

// Each color also has to show in every shared stretch that has room for them all.
fn check_no_line_is_hidden(case: Case) {
  for places in follow_lines(case) {
    check_seen_often(places)
    missed = places.chunks_by(place => place.is_shared).filter(stretch => {
      has_room = stride * F64(stretch.size) >= length_for_each_color * F64(case.offers.size)
      stretch[0].is_shared and has_room and not stretch.any(place => place.is_seen)
    })

    expect ends_of(missed) == []
  }
}

test "offers with the same terms all have their colors in the plot" {
  case = quotes(each([200, 400, 600, 10, 800, 10], [10, 10, 10, 10, 10, 10]))
  panel = case.panels()[0]
  screen = Screen(panel.shapes)
  expect case.offers.filter_map(offer => {
    color = panel.color_of(offer.name)
    is_seen = walk(panel.line_of(offer.name)).any(((x, y)) => screen.shows(color, x, y))
    if is_seen { none } else { some(offer.name) }
  }) == []
}

type OfferCount = Int where 2 <= it <= 6
type Nudge = Int where 0 <= it <= 6

test "no line is hidden among up to six that are the same or a few pixels apart" (
  nudges: [Nudge; 6],
  count: OfferCount,
) {
  // A pixel is from about $1.30 at the foot of these lines to $50 at the top.
  cents = each(150, 1200)
  check_no_line_is_hidden(quotes(nudges[..count].map(nudge => Money.units(cents * nudge))))
}

test "no line is hidden at a corner where another parts from the rest" {
  check_no_line_is_hidden(quotes([72, 72, 60, 72, 72, 72]))
}

test "no line is hidden by the uprights, though they run along its steps" {
  check_no_line_is_hidden(quotes([72, 72, 60, 72, 72, 72]).choosing([0, 1, 2, 3]))
}

test "no line is hidden for any small tables, whichever offers are alike" (
  sketch: Sketch,
  picks: [u8; 6],
  count: OfferCount,
) {
  case = sketch.case().with_offers(picks[..count])
  check_no_line_is_hidden(case)
  check_costs(case)
}

test "no line is hidden where the steps are many and small" {
  case = market(each(1, 51, 2000), each(Losses.all)).with_offers([3, 1, 0, 2, 1, 2])
  check_no_line_is_hidden(case)
  check_costs(case)
}

test "no line is hidden where it keeps the small steps at chosen rarities" {
  case = market(2000, each(Losses.all))
    .with_offers([3, 1, 0, 2, 1, 2])
    .choosing([0, 1, 2, 3, 4, 5, 6, 7])
  check_no_line_is_hidden(case)
  check_costs(case)
  check_chosen_costs(case)
}

test "no line is hidden among six that keep meeting and parting" (seed: u64) {
  check_no_line_is_hidden(close_quotes(seed))
}

test "no line is hidden where its shortest turn comes just before a corner" {
  check_no_line_is_hidden(close_quotes(4_294_967_300))
}

test "no line is hidden on a short step of six that were side by side" {
  check_no_line_is_hidden(close_quotes(7_200_467_163_024_137_744))
}

test "no line is hidden by a run of rings" { check_no_line_is_hidden(seesaw(300)) }

test "the rings of two offers don't hide a third offer's line" {
  // The dearest offer goes first, so that its line is drawn under all the rest.
  case = tying_pair(200, 100, [0, 0, 16_000], premium: 900_000, deductible: 100_000, first_year: 1)
    .with_offers([2, 0, 1])
  check_no_line_is_hidden(case)
  check_costs(case)
  check_marks(case)
}

// These lines may graze each other all along, and then `is_shared` can't tell where a stretch ends.
// They also slope, so that a look at either edge falls partly off the line.
fn check_ring_band(seed: u64) {
  for places in follow_lines(ring_band(seed), looks: 7) { check_seen_often(places) }
}

test "no line is hidden by a band of rings, wherever it runs through it" (seed: u64) {
  check_ring_band(seed)
}

test "a line is seen in a band of rings where it grazes another, or has only short turns" {
  check_ring_band(each(171_798_757_375, 1127, 1425, 2535))
}

test "lines that run side by side through a band of rings don't hide the rings" {
  // A pixel is $5,000, so the lines are 3 pixels apart.
  case = tying_pair(200, 100, [0, 0, 15_000, -15_000, 30_000, -30_000])
  check_no_line_is_hidden(case)

  panel = case.panels()[0]
  screen = Screen(panel.shapes)
  rings = panel.rings()
  expect rings.size > 90
  for ring in rings {
    expect List.filled_by(24, at => F64(15 * at).to_radians()).any(angle => {
      (x, y) = (ring.number("cx") + 4.0 * angle.cos(), ring.number("cy") + 4.0 * angle.sin())
      screen.color_at(x, y) == ring.get("stroke")
    })
  }
}

test "no line is hidden by the axis, or where it climbs past others' stems, rings and dots" {
  // The uninsured line runs along the axis, and then climbs. A dollar is 0.3 pixels.
  (year_count, bad_years) = each((2, 1), (4, 2), (2000, 700))
  years = List.filled_by(year_count, at => {
    year("Y{at}", [Money.units(100_000 * (bad_years - at).clamp(0, 10) / min(bad_years, 10))])
  })

  gap = each(1500, 2500, 3000, 4000)
  flat = List.filled_by(5, at => {
    Offer("O{at}", [layer("All", 0, none, premium: Money.units(20_000 + gap * at))])
  })

  check_no_line_is_hidden(Case { years, offers: [Offer("None", [])] + flat })
}

test "two lines are both seen where they share only a few pixels of a step" {
  // One line steps up from $0 to $100, and the other from its premium. A dollar is 0.75 pixels.
  premium = Money.units(each(8000, 9000, 9200))
  case = Case {
    years: List.filled_by(4, at => year("Y{at}", List.filled(at, money.Amount(100)))),
    offers: [Offer("None", []), Offer("Same", [layer("P", 100, 1, none, premium)])],
  }

  panel = case.panels()[0]
  plot = panel.plot()
  screen = Screen(panel.shapes)
  for offer in case.offers {
    expect walk(panel.line_of(offer.name)).any(((x, y)) => {
      is_near(x, plot.x_of_year(1))
        and plot.y_of(10_000.0) <= y <= plot.y_of(F64(premium.units))
        and screen.shows(panel.color_of(offer.name), x, y)
    })
  }
}
