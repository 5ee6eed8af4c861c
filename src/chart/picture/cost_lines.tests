// Checks each offer's cost line, its dot and its legend.
import ./cases { Case, Sketch, any_market }
import ./reading { Plot, is_near, is_on, rounding, y_along }
import ./screen { walk }

// Steps that are less than a pixel apart are drawn as one, so a step may be this far to one side.
const merged_steps = 1.1

fn check_cost_line(line: [(F64, F64)], costs: [Int], plot: Plot) {
  expect line[0].0 == plot.left and line[line.size - 1].0 == plot.right
  expect is_near(line[0].1, plot.y_of(F64(costs[0])))
  expect is_near(line[line.size - 1].1, plot.y_of(F64(costs[costs.size - 1])))
  expect line.all(point => plot.top <= point.1 <= plot.bottom)
  for at in 1..line.size {
    expect line[at].0 >= line[at - 1].0 and line[at].1 <= line[at - 1].1
  }

  // At each year's rarity, the line rises from the cost before it to its own.
  for at in 1..costs.size {
    x = plot.x_of_year(at)
    expect y_along(line, x - merged_steps) >= plot.y_of(F64(costs[at - 1])) - rounding
    expect y_along(line, x + merged_steps) <= plot.y_of(F64(costs[at])) + rounding
  }
}

pub fn check_costs(case: Case) {
  panel = case.panels()[0]
  plot = panel.plot(case.knee())
  expect plot.rarest == F64(case.years.size)
  expect panel.says("The scale is compressed") == (plot.knee is not none)

  for offer in case.offers {
    costs = case.costs(offer)
    highest = costs[costs.size - 1]

    named_at = panel.find_text(offer.name)
    color = panel.color_of(offer.name)
    drawn = panel.shapes.filter(shape => shape.get("stroke") == color)
    [line, dot, .., _sample] = drawn else panic("{offer.name} should have a line and a dot")
    check_cost_line(line.points(), costs, plot)
    expect dot.number("cx") == plot.right and is_near(dot.number("cy"), plot.y_of(F64(highest)))

    // Whatever else has the color is a piece of the same line.
    expect case.offers.count(other => panel.color_of(other.name) == color) == 1
    corners = line.points()
    for piece in drawn[2..drawn.size - 1] {
      expect (piece.points() + walk(piece)).all(point => is_on(corners, point))
    }

    for (label, cents) in [
      ("Premiums", offer.layers.sum(layer => layer.premium.units)),
      ("Average cost", (2 * costs.sum() + costs.size) / (2 * costs.size)),
      ("Highest cost", highest),
    ] {
      expect panel.figure_beside(panel.shapes[panel.find_text(label, named_at)]).units == cents
    }
  }
}

test "each line and its legend give an offer's cost, premiums included" {
  check_costs(any_market())
}

test "the lines are right for any small tables" (sketch: Sketch) { check_costs(sketch.case()) }
