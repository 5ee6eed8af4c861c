// Checks that what a client would read from the finished picture is true.
import /src/cover { Offer }
import /src/money { Money, exact }
import /src/samples { layer, year }
import /src/years { Year }
import ./cases {
  Case, Losses, Standing, Sketch, any_market, cliff, close_quotes, contest, market, quotes,
  ring_band, seesaw, tying_pair,
}
import ./reading {
  Panel, Plot, Shape, amount_in, gray_ground, is_near, is_on, number_in, page_height, rounding,
  y_along,
}
import ./screen { Screen, stride, walk }

// Steps that are less than a pixel apart are drawn as one, so a step may be this far to one side.
const merged_steps = 1.1

fn check_cost_line(line: [(F64, F64)], costs: [Int], plot: Plot) {
  expect line[0].0 == plot.left and line[line.size - 1].0 == plot.right
  expect is_near(line[0].1, plot.y_of(F64(costs[0])))
  expect is_near(line[line.size - 1].1, plot.y_of(F64(costs[costs.size - 1])))
  expect line.all(point => plot.top <= point.1 <= plot.bottom)
  for at in 1..line.size {
    expect line[at].0 >= line[at - 1].0 and line[at].1 <= line[at - 1].1
  }

  // At each year's rarity, the line rises from the cost before it to its own.
  for at in 1..costs.size {
    x = plot.x_of_year(at)
    expect y_along(line, x - merged_steps) >= plot.y_of(F64(costs[at - 1])) - rounding
    expect y_along(line, x + merged_steps) <= plot.y_of(F64(costs[at])) + rounding
  }
}

fn check_costs(case: Case) {
  panel = case.panels()[0]
  plot = panel.plot(case.knee())
  expect plot.rarest == F64(case.years.size)
  expect panel.says("The scale is compressed") == (plot.knee is not none)

  for offer in case.offers {
    costs = case.costs(offer)
    highest = costs[costs.size - 1]

    named_at = panel.find_text(offer.name)
    color = panel.color_of(offer.name)
    drawn = panel.shapes.filter(shape => shape.get("stroke") == color)
    [line, dot, .., _sample] = drawn else panic("{offer.name} should have a line and a dot")
    check_cost_line(line.points(), costs, plot)
    expect dot.number("cx") == plot.right and is_near(dot.number("cy"), plot.y_of(F64(highest)))

    // Whatever else has the color is a piece of the same line.
    expect case.offers.count(other => panel.color_of(other.name) == color) == 1
    corners = line.points()
    for piece in drawn[2..drawn.size - 1] {
      expect (piece.points() + walk(piece)).all(point => is_on(corners, point))
    }

    for (label, cents) in [
      ("Premiums", offer.layers.sum(layer => layer.premium.units)),
      ("Average cost", (2 * costs.sum() + costs.size) / (2 * costs.size)),
      ("Highest cost", highest),
    ] {
      expect panel.figure_beside(panel.shapes[panel.find_text(label, named_at)]).units == cents
    }
  }
}

test "each line and its legend give an offer's cost, premiums included" {
  check_costs(any_market())
}

test "the lines are right for any small tables" (sketch: Sketch) { check_costs(sketch.case()) }

fn check_chosen_costs(case: Case) {
  panel = case.panels()[0]
  plot = panel.plot(case.knee())
  labels = panel.all("text").filter(text => text.text.starts_with("Cost at"))
  expect labels.size == case.offers.size * case.one_ins.size

  for offer in case.offers {
    highest_at = panel.find_text("Highest cost", panel.find_text(offer.name))
    for row, one_in in case.one_ins {
      // Each row is a figure and then its label.
      label = panel.shapes[highest_at + 2 * (row + 1)]
      expect label.text == "Cost at 1 in {one_in.with_commas()}"
      expect label.number("y") > panel.shapes[highest_at + 2 * row].number("y")

      cents = panel.figure_beside(label).units
      expect cents == case.cost_at(offer, one_in)
      expect is_on(
        panel.line_of(offer.name).points(),
        (plot.x_of(F64(one_in)), plot.y_of(F64(cents))),
      )
    }
  }
}

test "each legend gives the cost at each chosen rarity, under the highest" {
  check_chosen_costs(any_market().choosing([0, 1, 2, 6, 99, 999, 1998, 1999]))
}

test "the chosen costs are right for any small tables" (sketch: Sketch, picks: [u16]) {
  check_chosen_costs(sketch.case().choosing(picks))
}

test "a line stands at the chosen cost beside a cliff, where many years share a pixel" {
  // 1 in 2 is the 1,000th costliest year's own rarity, and 1 in 3 is just past the 667th's.
  bad_years = each(666, 667, 668, 999, 1000, 1001)
  case = Case { years: cliff(bad_years), offers: [Offer("None", [])], one_ins: [2, 3] }
  check_chosen_costs(case)
  check_costs(case)
}

fn check_uprights(case: Case) {
  panel = case.panels()[0]
  plot = panel.plot(case.knee())
  uprights = panel.uprights()
  labels = panel.all("text").filter(text => {
    text.text.starts_with("1 in ") and text.number("y") < plot.bottom
  })

  expect labels.map(label => label.text)
    == case.one_ins.map(one_in => "1 in {one_in.with_commas()}")
  expect uprights.size == labels.size
  for at, one_in in case.one_ins {
    [(x, top), foot] = uprights[at].points() else panic("an upright has two ends")
    expect is_near(x, plot.x_of(F64(one_in))) and top < plot.top and foot == (x, plot.bottom)
    expect uprights[at].number("stroke-width") == 1.0

    // The label ends beside the top of its line.
    expect labels[at].get("text-anchor") == "end" and 0.0 < x - labels[at].number("x") < 5.0
    expect 0.0 < labels[at].number("y") - top < 13.0
  }
}

test "a labeled line crosses the plot at each chosen rarity" {
  check_uprights(any_market().choosing([0, 1, 2, 6, 99, 999, 1998, 1999]))
}

test "the uprights are right for any small tables, and the rest is still true" (
  sketch: Sketch,
  picks: [u16],
) {
  case = sketch.case().choosing(picks)
  check_uprights(case)
  check_costs(case)
  check_marks(case)
}

test "choosing rarities changes no other panel's words" {
  case = market(51, :wild)
  [plain, chosen] = [case, case.choosing([9, 50])].map(shown => {
    shown.panels()[1..].map(panel => panel.shapes.map(shape => shape.text))
  }) else panic("there are two charts")

  expect plain == chosen
}

test "offers with the same terms all have their colors in the plot" {
  case = quotes(each([200, 400, 600, 10, 800, 10], [10, 10, 10, 10, 10, 10]))
  panel = case.panels()[0]
  screen = Screen(panel.shapes)
  expect case.offers.filter_map(offer => {
    color = panel.color_of(offer.name)
    is_seen = walk(panel.line_of(offer.name)).any(((x, y)) => screen.shows(color, x, y))
    if is_seen { none } else { some(offer.name) }
  }) == []
}

// A color needs some room to be seen, and a reader shouldn't have to look far for it.
const length_for_each_color = 3.0
const longest_unseen = 40.0

data Place { offer: Text, x: F64, y: F64, is_shared: Bool, is_seen: Bool }

// Follows each offer's line, and notes where its color shows, whatever is drawn over it, and where
// another's line lies on any of its width. It looks at this many places across the line.
fn follow_lines(case: Case, looks: Int = 3) -> List<List<Place>> {
  panel = case.panels()[0]
  screen = Screen(panel.shapes)
  case.offers.map(offer => {
    color = panel.color_of(offer.name)
    line = panel.line_of(offer.name)
    others = Screen(
      case.offers.filter(other => other.name != offer.name).map(other => panel.line_of(other.name))
    )

    // Lines only go right and up, so a diagonal always crosses them.
    edge = line.number("stroke-width") / 2.0 - 0.5
    across = List.filled_by(looks, at => edge * (2.0 * F64(at) / F64(looks - 1) - 1.0))
    walk(line).map(((x, y)) => {
      is_shared = across.any(by => others.color_at(x + by, y + by) is not none)
      is_seen = across.any(by => screen.shows(color, x + by, y + by))
      Place { offer: offer.name, x, y, is_shared, is_seen }
    })
  })
}

fn ends_of(stretches: [[Place]]) -> List<(Place, Place)> {
  stretches.map(stretch => (stretch[0], stretch[stretch.size - 1]))
}

fn check_seen_often(places: [Place]) {
  unseen = places.split_where(place => place.is_seen)
  expect ends_of(unseen.filter(stretch => stride * F64(stretch.size) > longest_unseen)) == []
}

// Each color also has to show in every shared stretch that has room for them all.
fn check_no_line_is_hidden(case: Case) {
  for places in follow_lines(case) {
    check_seen_often(places)
    missed = places.chunks_by(place => place.is_shared).filter(stretch => {
      has_room = stride * F64(stretch.size) >= length_for_each_color * F64(case.offers.size)
      stretch[0].is_shared and has_room and not stretch.any(place => place.is_seen)
    })

    expect ends_of(missed) == []
  }
}

type OfferCount = Int where 2 <= it <= 6
type Nudge = Int where 0 <= it <= 6

test "no line is hidden among up to six that are the same or a few pixels apart" (
  nudges: [Nudge; 6],
  count: OfferCount,
) {
  // A pixel is from about $1.30 at the foot of these lines to $50 at the top.
  cents = each(150, 1200)
  check_no_line_is_hidden(quotes(nudges[..count].map(nudge => Money.units(cents * nudge))))
}

test "no line is hidden at a corner where another parts from the rest" {
  check_no_line_is_hidden(quotes([72, 72, 60, 72, 72, 72]))
}

test "no line is hidden by the uprights, though they run along its steps" {
  check_no_line_is_hidden(quotes([72, 72, 60, 72, 72, 72]).choosing([0, 1, 2, 3]))
}

test "no line is hidden for any small tables, whichever offers are alike" (
  sketch: Sketch,
  picks: [u8; 6],
  count: OfferCount,
) {
  case = sketch.case().with_offers(picks[..count])
  check_no_line_is_hidden(case)
  check_costs(case)
}

test "no line is hidden where the steps are many and small" {
  case = market(each(1, 51, 2000), each(Losses.all)).with_offers([3, 1, 0, 2, 1, 2])
  check_no_line_is_hidden(case)
  check_costs(case)
}

test "no line is hidden where it keeps the small steps at chosen rarities" {
  case = market(2000, each(Losses.all))
    .with_offers([3, 1, 0, 2, 1, 2])
    .choosing([0, 1, 2, 3, 4, 5, 6, 7])
  check_no_line_is_hidden(case)
  check_costs(case)
  check_chosen_costs(case)
}

test "no line is hidden among six that keep meeting and parting" (seed: u64) {
  check_no_line_is_hidden(close_quotes(seed))
}

test "no line is hidden where its shortest turn comes just before a corner" {
  check_no_line_is_hidden(close_quotes(4_294_967_300))
}

test "no line is hidden on a short step of six that were side by side" {
  check_no_line_is_hidden(close_quotes(7_200_467_163_024_137_744))
}

test "no line is hidden by a run of rings" { check_no_line_is_hidden(seesaw(300)) }

test "the rings of two offers don't hide a third offer's line" {
  // The dearest offer goes first, so that its line is drawn under all the rest.
  case = tying_pair(200, 100, [0, 0, 16_000], premium: 900_000, deductible: 100_000, first_year: 1)
    .with_offers([2, 0, 1])
  check_no_line_is_hidden(case)
  check_costs(case)
  check_marks(case)
}

// These lines may graze each other all along, and then `is_shared` can't tell where a stretch ends.
// They also slope, so that a look at either edge falls partly off the line.
fn check_ring_band(seed: u64) {
  for places in follow_lines(ring_band(seed), looks: 7) { check_seen_often(places) }
}

test "no line is hidden by a band of rings, wherever it runs through it" (seed: u64) {
  check_ring_band(seed)
}

test "a line is seen in a band of rings where it grazes another, or has only short turns" {
  check_ring_band(each(171_798_757_375, 1127, 1425, 2535))
}

test "lines that run side by side through a band of rings don't hide the rings" {
  // A pixel is $5,000, so the lines are 3 pixels apart.
  case = tying_pair(200, 100, [0, 0, 15_000, -15_000, 30_000, -30_000])
  check_no_line_is_hidden(case)

  panel = case.panels()[0]
  screen = Screen(panel.shapes)
  rings = panel.rings()
  expect rings.size > 90
  for ring in rings {
    expect List.filled_by(24, at => F64(15 * at).to_radians()).any(angle => {
      (x, y) = (ring.number("cx") + 4.0 * angle.cos(), ring.number("cy") + 4.0 * angle.sin())
      screen.color_at(x, y) == ring.get("stroke")
    })
  }
}

test "no line is hidden by the axis, or where it climbs past others' stems, rings and dots" {
  // The uninsured line runs along the axis, and then climbs. A dollar is 0.3 pixels.
  (year_count, bad_years) = each((2, 1), (4, 2), (2000, 700))
  years = List.filled_by(year_count, at => {
    year("Y{at}", [Money.units(100_000 * (bad_years - at).clamp(0, 10) / min(bad_years, 10))])
  })

  gap = each(1500, 2500, 3000, 4000)
  flat = List.filled_by(5, at => {
    Offer("O{at}", [layer("All", 0, none, premium: Money.units(20_000 + gap * at))])
  })

  check_no_line_is_hidden(Case { years, offers: [Offer("None", [])] + flat })
}

test "two lines are both seen where they share only a few pixels of a step" {
  // One line steps up from $0 to $100, and the other from its premium. A dollar is 0.75 pixels.
  premium = Money.units(each(8000, 9000, 9200))
  case = Case {
    years: List.filled_by(4, at => year("Y{at}", List.filled(at, money.Amount(100)))),
    offers: [Offer("None", []), Offer("Same", [layer("P", 100, 1, none, premium)])],
  }

  panel = case.panels()[0]
  plot = panel.plot()
  screen = Screen(panel.shapes)
  for offer in case.offers {
    expect walk(panel.line_of(offer.name)).any(((x, y)) => {
      is_near(x, plot.x_of_year(1))
        and plot.y_of(10_000.0) <= y <= plot.y_of(F64(premium.units))
        and screen.shows(panel.color_of(offer.name), x, y)
    })
  }
}

// Where the ring for a crossover belongs, and what a sentence about it says. `leads` counts the
// turns that the two offers have had at being the cheaper, and a tie doesn't end a turn.
data Crossing { x: F64, y: F64, one_in: F64, leader: Text, leads: Int, words: Text }

fn count_leads(ours: [Int], theirs: [Int]) -> Int {
  var signs = List.filled_by(ours.size, at => (ours[at] - theirs[at]).sign())
  signs.retain(sign => sign != 0)
  signs.dedup()
  signs.size
}

const flag_width = 23.0

// The crossovers of two offers, in the runs that share a flag.
fn runs_between(case: Case, pair: [Offer; 2], plot: Plot) -> List<List<Crossing>> {
  costs = pair.map(offer => case.costs(offer))
  var runs = List<List<Crossing>>(), last_x = F64.min_value()
  for at in 1..case.years.size {
    for (us, them) in [(0, 1), (1, 0)] {
      (ours, theirs) = (costs[us][at], costs[them][at])
      if ours >= theirs or costs[us][at - 1] < costs[them][at - 1] { continue }

      x = plot.x_of_year(at)
      if x - last_x >= flag_width { runs.push([]) }
      last_x = x
      runs[runs.size - 1].push(Crossing {
        x,
        y: plot.y_of(F64(ours)),
        one_in: F64(case.years.size) / F64(case.years.size - at),
        leader: pair[us].name,
        leads: count_leads(costs[us][..at + 1], costs[them][..at + 1]),
        words: "{pair[us].name} becomes cheaper than {pair[them].name}: "
          + "{exact(Money.units(ours), "$")} against {exact(Money.units(theirs), "$")}.",
      })
    }
  }

  runs
}

fn runs_of(case: Case, plot: Plot) -> List<List<Crossing>> {
  var runs = List<List<Crossing>>()
  for at, one in case.offers {
    for other in case.offers[..at] { runs.append(runs_between(case, [one, other], plot)) }
  }

  runs
}

fn is_ring_of(ring: Shape, crossing: Crossing) -> Bool {
  is_near(ring.number("cx"), crossing.x) and is_near(ring.number("cy"), crossing.y)
}

// The T of the "1 in T" that follows these words.
fn rarity_after(words: Str, sentence: Str) -> F64? {
  rest = try sentence.cut_text("{words} 1 in ").1
  number_in(rest.cut_text(", ").0)
}

// Whether it's rounded down, by less than 1%.
fn is_just_below(written: F64?, one_in: F64) -> Bool {
  written is some(number) and 0.99 * one_in < number < one_in
}

fn describes(sentence: Str, run: [Crossing]) -> Bool {
  last = run[run.size - 1]
  is_placed = rarity_after("At", sentence) == last.one_in
    or is_just_below(rarity_after("Just past", sentence), last.one_in)
  if not (is_placed and sentence.ends_with(", {last.words}")) { return false }
  if run.size == 1 {
    return sentence.starts_with("At ") or sentence.starts_with("Just past ")
  }

  leads = last.leads - run[0].leads + 1
  story = if leads > 1 {
    "the lead changes {leads}"
  } else {
    "{last.leader} pulls ahead {run.size}"
  }

  start = rarity_after("From", sentence)
  sentence.starts_with("From ")
    and (start == run[0].one_in or is_just_below(start, run[0].one_in))
    and sentence.contains(", {story} times. ")
}

// A client who's given two costs "At" a rarity finds the two lines there, at those costs.
fn check_quoted_costs(case: Case, panel: Panel, plot: Plot) {
  for text in panel.all("text") {
    one_in = rarity_after("At", text.text) else continue
    [.., cheaper, "becomes", "cheaper", "than", dearer, lower, "against", higher] =
      text.text.words().list() else panic("'{text.text}' should compare two offers")
    for (name, amount) in [(cheaper, lower), (dearer.trim_suffix(":"), higher.trim_suffix("."))] {
      expect case.offers.any(offer => offer.name == name)
      y = plot.y_of(F64(amount_in(amount).units))
      expect is_on(panel.line_of(name).points(), (plot.x_of(one_in), y))
    }
  }
}

fn check_marks(case: Case) {
  panel = case.panels()[0]
  plot = panel.plot(case.knee())
  check_quoted_costs(case, panel, plot)
  runs = runs_of(case, plot)
  expect panel.says("No offer overtakes another") == (runs.is_empty() and case.offers.size > 1)

  // Every ring is at a crossover, and every crossover has a ring, or is within a pixel of one.
  rings = panel.rings()
  for ring in rings {
    expect runs.any(run => run.any(crossing => is_ring_of(ring, crossing)))
  }

  for run in runs {
    ringed = run.filter(crossing => rings.any(ring => is_ring_of(ring, crossing)))
    for crossing in run { expect ringed.any(near => 0.0 <= crossing.x - near.x < 1.0) }
  }

  // A number is drawn twice: in a flag above the plot, and before a sentence below it.
  var flags = List<(Shape, Text)>()
  for number in 1..=runs.size {
    in_flag = panel.find_text("{number}")
    in_list = panel.find_text("{number}", in_flag + 1)
    flags.push((panel.shapes[in_flag - 1], panel.shapes[in_list + 1].text))
  }

  expect panel.all("circle").count(circle => circle.get("r") == "10") == 2 * runs.size
  stems = panel.all("polyline").filter(line => line.get("stroke-dasharray") == "2 3")
  for run in runs {
    [(flag, _)] = flags.filter(((_, sentence)) => describes(sentence, run))
      else panic("one sentence should say that {run[run.size - 1].words}")
    expect is_near(flag.number("cx"), run[0].x) and flag.number("cy") < plot.top
    expect stems.any(stem => {
      ends = stem.points()
      ends[0] == (flag.number("cx"), flag.number("cy")) and is_near(ends[1].1, run[0].y)
    })
  }
}

test "the rings, flags and sentences are where one offer becomes cheaper" {
  check_marks(any_market())
}

test "the marks are right for any small tables" (sketch: Sketch) { check_marks(sketch.case()) }

test "the marks are right where the lead changes several times in a pixel" {
  case = seesaw(300)
  run = runs_of(case, case.panels()[0].plot())[0]
  expect run.size > 250 and run[2].x - run[0].x < 1.0
  check_marks(case)
}

test "the marks are right for any run of wins, ties and losses" (standings: [Standing]) {
  check_marks(contest(standings.first_items(100)))
}

test "the marks are right where one offer pulls ahead after each tie" {
  check_marks(contest([:level, :dearer, :level, :dearer]))
}

test "the marks are right at a cliff, where many years share a pixel" {
  // Of 2,000 years, the first five of these ranks have rarities that can be written exactly.
  bad_years = each(1600, 1250, 1000, 800, 625, 999, 667, 12)
  offers = [Offer("None", []), Offer("Cover", [layer("All", 0, none, premium: 100)])]
  check_marks(Case { years: cliff(bad_years), offers })
}

test "the markets have both kinds of scale, and crossovers both alone and in runs" {
  expect market(2000, :steady).knee() is none and market(2000, :wild).knee() is not none
  case = market(2000, :steady)
  runs = runs_of(case, case.panels()[0].plot())
  expect runs.any(run => run.size == 1) and runs.any(run => run.size > 1)
}

// What the legend calls each payer, with the cents that it pays in a year, from the bottom up.
fn payments(offer: Offer, year: Year) -> List<(Text, Int)> {
  shares = offer.split_year(year)
  var payments: List<(Text, Int)> = [
    ("Client: deductibles", shares.kept.deductibles.units),
    ("Client: cap spent", shares.kept.cap_spent.units),
    ("Client: uninsured", shares.kept.uninsured.units),
  ]
  for at, layer in offer.layers { payments.push((layer.name, shares.paid[at].units)) }
  payments
}

// A layer's entry runs from its name to the next swatch.
fn check_changing_terms(panel: Panel, offer: Offer, at: Int) {
  layer = offer.layers[at]
  rest = panel.shapes[panel.find_text(layer.name)..]
  entry = rest[..rest.find_where(shape => shape.tag == "rect") else panic("the client comes last")]
  words = entry.map(shape => shape.text).join(" ")

  expect words.contains("Drops down")
    == (layer.drops_down and offer.layers[..at].any(lower => lower.yearly_cap is not none))
  for (term, amount) in [
    ("Deductible cap", if layer.deductible > 0 { layer.deductible_cap else 0 } else { 0 }),
    ("Yearly deductible", layer.yearly_deductible),
  ] {
    expect words.contains(term) == (amount > 0)
    expect words.contains("{term} of {exact(amount, "$")}:") == (amount > 0)
  }
}

// Checks the legend's figures for the worst year, and returns each payer's color.
fn check_legend(panel: Panel, offer: Offer, worst: Year) -> List<Text> {
  expect panel.figure_beside(panel.shapes[panel.find_text("Worst year ({worst.name})")])
    == worst.total

  // A layer's terms follow its name, and may be wrapped.
  words = panel.all("text").map(text => text.text).join(" ")
  for layer in offer.layers {
    limit = if layer.limit is some(most) { "Up to {exact(most, "$")}" } else { "All" }
    cap = if layer.yearly_cap is some(most) { "at most {exact(most, "$")} a" } else { "with no" }
    expect words.contains(
      " {layer.name} {limit} of each loss above {exact(layer.deductible, "$")}, {cap} year"
    )
  }

  for at in 0..offer.layers.size { check_changing_terms(panel, offer, at) }

  var colors = List<Text>()
  for (name, cents) in payments(offer, worst) {
    label = panel.shapes[panel.find_text(name)]
    expect panel.figure_beside(label).units == cents
    [swatch] = panel.all("rect").filter(rect => {
      0.0 < label.number("x") - rect.number("x") < 25.0
        and 0.0 < label.number("y") - rect.number("y") < 13.0
    }) else panic("'{name}' should have one swatch")

    expect not colors.has(swatch.get("fill"))
    colors.push(swatch.get("fill"))
  }

  colors
}

// Expects a band for each payer that pays anything, stacked up from `bottom` with no gaps.
fn check_stack(bands: [Shape], colors: [Text], heights: [F64], bottom: F64) {
  var y = bottom, drawn = 0
  for payer, height in heights {
    if height == 0.0 { continue }
    y -= height
    band = bands.get(drawn) else panic("a band is missing")
    expect band.get("fill") == colors[payer] and band.get("width") == bands[0].get("width")
    expect is_near(band.number("y"), y) and is_near(band.number("height"), height)
    drawn += 1
  }

  expect drawn == bands.size
}

const hairline = 0.6
const strip_gap = 12.0
const strip_height = 36.0

// `years` runs from the mildest to the worst.
fn check_bars(panel: Panel, offer: Offer, years: [Year]) {
  plot = panel.plot()
  colors = check_legend(panel, offer, years[years.size - 1])
  bands = panel.all("rect").filter(rect => {
    rect.number("x") < plot.right and rect.get("fill") != gray_ground
  })

  var times_shown = List.filled(years.size, 0)
  for bar in bands.chunks_by(band => band.number("x")) {
    left = bar[0].number("x") - hairline - rounding
    right = bar[0].number("x") + bar[0].number("width") + rounding
    expect plot.left - 2.0 * rounding <= left < right <= plot.right + 2.0 * rounding

    // A bar is the average of the years whose rarities it stands over.
    var sums = List.filled(colors.size, 0), count = 0
    for at, year in years {
      if not (left <= plot.x_of_year(at) <= right) { continue }
      for payer, (_, cents) in payments(offer, year) { sums[payer] += cents }
      times_shown[at] += 1
      count += 1
      expect count == 1 or (years.size > 50 and at < years.size - 9)
    }

    heights = sums.map(sum => plot.bottom - plot.y_of(F64(sum) / F64(count)))
    expect heights.sum() <= plot.bottom - plot.top + rounding
    check_stack(bar.filter(band => band.number("y") <= plot.bottom), colors, heights, plot.bottom)
    check_stack(
      bar.filter(band => band.number("y") > plot.bottom),
      colors,
      sums.map(sum => strip_height * F64(sum) / F64(sums.sum())),
      plot.bottom + strip_gap + strip_height,
    )
  }

  // Only a year without losses may have no bar.
  for at, times in times_shown { expect times == 1 or (times == 0 and years[at].total == 0) }
}

fn check_payers(case: Case) {
  panels = case.panels()[1..]
  expect panels.map(panel => panel.heading)
    == case.offers.map(offer => "Who pays with {offer.name}")
  for at, offer in case.offers {
    expect panels[at].says("before premiums of {exact(offer.premium, "$")}.")
    expect panels[at].plot().highest == panels[0].plot().highest
    check_bars(panels[at], offer, case.years.sorted_by(year => year.total))
  }
}

test "each bar is shaded by who pays in the years that it stands over" {
  check_payers(any_market())
}

test "the bars are right for any small tables" (sketch: Sketch) { check_payers(sketch.case()) }

// Dropping down is the only way for a layer to pay more than it would with nothing below it.
test "the chart never says that no layer drops down when one has" (sketch: Sketch) {
  case = sketch.case()
  panels = case.panels()
  words = panels[panels.size - 1].all("text").map(text => text.text).join(" ")
  denies_dropping = words.contains("no higher layer drops down")
  expect denies_dropping == not panels.any(panel => panel.says("Drops down"))
  if not denies_dropping { return }

  for offer in case.offers {
    for year in case.years {
      expect offer.split_year(year).paid
        == offer.layers.map(layer => Offer("", [layer]).split_year(year).paid[0])
    }
  }
}

test "each plot ends at the number of years, and is gray from the tenth worst" {
  year_count = each(1, 10, 11, 3000)
  case = market(year_count, :steady)
  expect case.svg().contains(">From {year_count.with_commas()} possible year")
  expect case.svg().contains("nothing rarer than 1 in {year_count.with_commas()}.")
  for at, panel in case.panels() {
    plot = panel.plot(if at == 0 { case.knee() } else { none })
    expect plot.rarest == F64(year_count)

    [gray] = panel.shapes.filter(shape => shape.get("fill") == gray_ground)
      else panic("a plot should have one gray ground")
    expect is_near(
      gray.number("x"),
      if year_count <= 10 { plot.left } else { plot.x_of_year(year_count - 10) },
    )
    expect is_near(gray.number("x") + gray.number("width"), plot.right)
  }
}

test "no panel runs into another, or off the page" (sketch: Sketch, picks: [u16]) {
  case = each(sketch.case(), sketch.case().choosing(picks))
  panels = case.panels()
  for at, panel in panels {
    bottom = panels.get(at + 1)?.top else page_height(case.svg())
    for shape in panel.shapes { expect shape.levels().all(y => panel.top < y < bottom) }
  }
}
