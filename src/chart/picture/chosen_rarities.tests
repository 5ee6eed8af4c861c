// Checks what --at adds to the picture: a cost in each legend, and a labeled upright line.
import /src/cover { Offer }
import ./cases { Case, Sketch, any_market, cliff, market }
import ./cost_lines { check_costs }
import ./marks { check_marks }
import ./reading { is_near, is_on }

pub fn check_chosen_costs(case: Case) {
  panel = case.panels()[0]
  plot = panel.plot(case.knee())
  labels = panel.all("text").filter(text => text.text.starts_with("Cost at"))
  expect labels.size == case.offers.size * case.one_ins.size

  for offer in case.offers {
    highest_at = panel.find_text("Highest cost", panel.find_text(offer.name))
    for row, one_in in case.one_ins {
      // Each row is a figure and then its label.
      label = panel.shapes[highest_at + 2 * (row + 1)]
      expect label.text == "Cost at 1 in {one_in.with_commas()}"
      expect label.number("y") > panel.shapes[highest_at + 2 * row].number("y")

      cents = panel.figure_beside(label).units
      expect cents == case.cost_at(offer, one_in)
      expect is_on(
        panel.line_of(offer.name).points(),
        (plot.x_of(F64(one_in)), plot.y_of(F64(cents))),
      )
    }
  }
}

test "each legend gives the cost at each chosen rarity, under the highest" {
  check_chosen_costs(any_market().choosing([0, 1, 2, 6, 99, 999, 1998, 1999]))
}

test "the chosen costs are right for any small tables" (sketch: Sketch, picks: [u16]) {
  check_chosen_costs(sketch.case().choosing(picks))
}

test "a line stands at the chosen cost beside a cliff, where many years share a pixel" {
  // 1 in 2 is the 1,000th costliest year's own rarity, and 1 in 3 is just past the 667th's.
  bad_years = each(666, 667, 668, 999, 1000, 1001)
  case = Case { years: cliff(bad_years), offers: [Offer("None", [])], one_ins: [2, 3] }
  check_chosen_costs(case)
  check_costs(case)
}

fn check_uprights(case: Case) {
  panel = case.panels()[0]
  plot = panel.plot(case.knee())
  uprights = panel.uprights()
  labels = panel.all("text").filter(text => {
    text.text.starts_with("1 in ") and text.number("y") < plot.bottom
  })

  expect labels.map(label => label.text)
    == case.one_ins.map(one_in => "1 in {one_in.with_commas()}")
  expect uprights.size == labels.size
  for at, one_in in case.one_ins {
    [(x, top), foot] = uprights[at].points() else panic("an upright has two ends")
    expect is_near(x, plot.x_of(F64(one_in))) and top < plot.top and foot == (x, plot.bottom)
    expect uprights[at].number("stroke-width") == 1.0

    // The label ends beside the top of its line.
    expect labels[at].get("text-anchor") == "end" and 0.0 < x - labels[at].number("x") < 5.0
    expect 0.0 < labels[at].number("y") - top < 13.0
  }
}

test "a labeled line crosses the plot at each chosen rarity" {
  check_uprights(any_market().choosing([0, 1, 2, 6, 99, 999, 1998, 1999]))
}

test "the uprights are right for any small tables, and the rest is still true" (
  sketch: Sketch,
  picks: [u16],
) {
  case = sketch.case().choosing(picks)
  check_uprights(case)
  check_costs(case)
  check_marks(case)
}

test "choosing rarities changes no other panel's words" {
  case = market(51, :wild)
  [plain, chosen] = [case, case.choosing([9, 50])].map(shown => {
    shown.panels()[1..].map(panel => panel.shapes.map(shape => shape.text))
  }) else panic("there are two charts")

  expect plain == chosen
}
