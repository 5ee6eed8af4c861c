// Checks the rings, flags and sentences that mark where one offer becomes cheaper than another.
import /src/cover { Offer }
import /src/money { Money, exact }
import /src/samples { layer }
import ./cases { Case, Sketch, Standing, any_market, cliff, contest, market, seesaw }
import ./reading { Panel, Plot, Shape, amount_in, is_near, is_on, number_in }

// Where the ring for a crossover belongs, and what a sentence about it says. `leads` counts the
// turns that the two offers have had at being the cheaper, and a tie doesn't end a turn.
data Crossing { x: F64, y: F64, one_in: F64, leader: Text, leads: Int, words: Text }

fn count_leads(ours: [Int], theirs: [Int]) -> Int {
  var signs = List.filled_by(ours.size, at => (ours[at] - theirs[at]).sign())
  signs.retain(sign => sign != 0)
  signs.dedup()
  signs.size
}

const flag_width = 23.0

// The crossovers of two offers, in the runs that share a flag.
fn runs_between(case: Case, pair: [Offer; 2], plot: Plot) -> List<List<Crossing>> {
  costs = pair.map(offer => case.costs(offer))
  var runs = List<List<Crossing>>(), last_x = F64.min_value()
  for at in 1..case.years.size {
    for (us, them) in [(0, 1), (1, 0)] {
      (ours, theirs) = (costs[us][at], costs[them][at])
      if ours >= theirs or costs[us][at - 1] < costs[them][at - 1] { continue }

      x = plot.x_of_year(at)
      if x - last_x >= flag_width { runs.push([]) }
      last_x = x
      runs[runs.size - 1].push(Crossing {
        x,
        y: plot.y_of(F64(ours)),
        one_in: F64(case.years.size) / F64(case.years.size - at),
        leader: pair[us].name,
        leads: count_leads(costs[us][..at + 1], costs[them][..at + 1]),
        words: "{pair[us].name} becomes cheaper than {pair[them].name}: "
          + "{exact(Money.units(ours), "$")} against {exact(Money.units(theirs), "$")}.",
      })
    }
  }

  runs
}

fn runs_of(case: Case, plot: Plot) -> List<List<Crossing>> {
  var runs = List<List<Crossing>>()
  for at, one in case.offers {
    for other in case.offers[..at] { runs.append(runs_between(case, [one, other], plot)) }
  }

  runs
}

fn is_ring_of(ring: Shape, crossing: Crossing) -> Bool {
  is_near(ring.number("cx"), crossing.x) and is_near(ring.number("cy"), crossing.y)
}

// The T of the "1 in T" that follows these words.
fn rarity_after(words: Str, sentence: Str) -> F64? {
  rest = try sentence.cut_text("{words} 1 in ").1
  number_in(rest.cut_text(", ").0)
}

// Whether it's rounded down, by less than 1%.
fn is_just_below(written: F64?, one_in: F64) -> Bool {
  written is some(number) and 0.99 * one_in < number < one_in
}

fn describes(sentence: Str, run: [Crossing]) -> Bool {
  last = run[run.size - 1]
  is_placed = rarity_after("At", sentence) == last.one_in
    or is_just_below(rarity_after("Just past", sentence), last.one_in)
  if not (is_placed and sentence.ends_with(", {last.words}")) { return false }
  if run.size == 1 {
    return sentence.starts_with("At ") or sentence.starts_with("Just past ")
  }

  leads = last.leads - run[0].leads + 1
  story = if leads > 1 {
    "the lead changes {leads}"
  } else {
    "{last.leader} pulls ahead {run.size}"
  }

  start = rarity_after("From", sentence)
  sentence.starts_with("From ")
    and (start == run[0].one_in or is_just_below(start, run[0].one_in))
    and sentence.contains(", {story} times. ")
}

// A client who's given two costs "At" a rarity finds the two lines there, at those costs.
fn check_quoted_costs(case: Case, panel: Panel, plot: Plot) {
  for text in panel.all("text") {
    one_in = rarity_after("At", text.text) else continue
    [.., cheaper, "becomes", "cheaper", "than", dearer, lower, "against", higher] =
      text.text.words().list() else panic("'{text.text}' should compare two offers")
    for (name, amount) in [(cheaper, lower), (dearer.trim_suffix(":"), higher.trim_suffix("."))] {
      expect case.offers.any(offer => offer.name == name)
      y = plot.y_of(F64(amount_in(amount).units))
      expect is_on(panel.line_of(name).points(), (plot.x_of(one_in), y))
    }
  }
}

pub fn check_marks(case: Case) {
  panel = case.panels()[0]
  plot = panel.plot(case.knee())
  check_quoted_costs(case, panel, plot)
  runs = runs_of(case, plot)
  expect panel.says("No offer overtakes another") == (runs.is_empty() and case.offers.size > 1)

  // Every ring is at a crossover, and every crossover has a ring, or is within a pixel of one.
  rings = panel.rings()
  for ring in rings {
    expect runs.any(run => run.any(crossing => is_ring_of(ring, crossing)))
  }

  for run in runs {
    ringed = run.filter(crossing => rings.any(ring => is_ring_of(ring, crossing)))
    for crossing in run { expect ringed.any(near => 0.0 <= crossing.x - near.x < 1.0) }
  }

  // A number is drawn twice: in a flag above the plot, and before a sentence below it.
  var flags = List<(Shape, Text)>()
  for number in 1..=runs.size {
    in_flag = panel.find_text("{number}")
    in_list = panel.find_text("{number}", in_flag + 1)
    flags.push((panel.shapes[in_flag - 1], panel.shapes[in_list + 1].text))
  }

  expect panel.all("circle").count(circle => circle.get("r") == "10") == 2 * runs.size
  stems = panel.all("polyline").filter(line => line.get("stroke-dasharray") == "2 3")
  for run in runs {
    [(flag, _)] = flags.filter(((_, sentence)) => describes(sentence, run))
      else panic("one sentence should say that {run[run.size - 1].words}")
    expect is_near(flag.number("cx"), run[0].x) and flag.number("cy") < plot.top
    expect stems.any(stem => {
      ends = stem.points()
      ends[0] == (flag.number("cx"), flag.number("cy")) and is_near(ends[1].1, run[0].y)
    })
  }
}

test "the rings, flags and sentences are where one offer becomes cheaper" {
  check_marks(any_market())
}

test "the marks are right for any small tables" (sketch: Sketch) { check_marks(sketch.case()) }

test "the marks are right where the lead changes several times in a pixel" {
  case = seesaw(300)
  run = runs_of(case, case.panels()[0].plot())[0]
  expect run.size > 250 and run[2].x - run[0].x < 1.0
  check_marks(case)
}

test "the marks are right for any run of wins, ties and losses" (standings: [Standing]) {
  check_marks(contest(standings.first_items(100)))
}

test "the marks are right where one offer pulls ahead after each tie" {
  check_marks(contest([:level, :dearer, :level, :dearer]))
}

test "the marks are right at a cliff, where many years share a pixel" {
  // Of 2,000 years, the first five of these ranks have rarities that can be written exactly.
  bad_years = each(1600, 1250, 1000, 800, 625, 999, 667, 12)
  offers = [Offer("None", []), Offer("Cover", [layer("All", 0, none, premium: 100)])]
  check_marks(Case { years: cliff(bad_years), offers })
}

test "the markets have both kinds of scale, and crossovers both alone and in runs" {
  expect market(2000, :steady).knee() is none and market(2000, :wild).knee() is not none
  case = market(2000, :steady)
  runs = runs_of(case, case.panels()[0].plot())
  expect runs.any(run => run.size == 1) and runs.any(run => run.size > 1)
}
