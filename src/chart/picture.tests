// Checks that what a client would read from the finished picture is true.
import /src/money { Money }
import ./cases { Case, Sketch, any_market }
import ./reading { Panel, Plot, Shape, is_near, rounding }

// The knee that NOTES.md's rule gives the cost scale, if that should be compressed.
fn knee_of(case: Case) -> F64? {
  costs = case.offers.map(offer => case.costs(offer))
  ordinary = try costs.map(ranked => ranked[ranked.size / 2]).filter(median => median > 0).min()
  if costs.any(ranked => ranked[ranked.size - 1] > 8 * ordinary) { F64(ordinary) } else { none }
}

// The y of a line where it last passes x.
fn y_along(line: [(F64, F64)], x: F64) -> F64 {
  at = line.partition_point(point => point.0 <= x)
  if at == 0 { return line[0].1 }
  (from_x, from_y) = line[at - 1]
  (to_x, to_y) = line.get(at) else return from_y
  from_y + (to_y - from_y) * (x - from_x) / (to_x - from_x)
}

// Steps that are less than a pixel apart are drawn as one, so a step may be this far to one side.
const merged_steps = 1.1

fn check_cost_line(line: [(F64, F64)], costs: [Int], plot: Plot) {
  expect line[0].0 == plot.left and line[line.size - 1].0 == plot.right
  expect is_near(line[0].1, plot.y_of(F64(costs[0])))
  expect is_near(line[line.size - 1].1, plot.y_of(F64(costs[costs.size - 1])))
  expect line.all(point => plot.top <= point.1 <= plot.bottom)
  for at in 1..line.size {
    expect line[at].0 >= line[at - 1].0 and line[at].1 <= line[at - 1].1
  }

  // At each year's rarity, the line rises from the cost before it to its own.
  for at in 1..costs.size {
    x = plot.x_of_year(at)
    expect y_along(line, x - merged_steps) >= plot.y_of(F64(costs[at - 1])) - rounding
    expect y_along(line, x + merged_steps) <= plot.y_of(F64(costs[at])) + rounding
  }
}

// The first text that says this, at or after the position `from` among a panel's shapes.
fn find_text(panel: Panel, text: Str, from: Int = 0) -> Int {
  from + (panel.shapes[from..].find_where(shape => shape.text == text) else panic("no '{text}'"))
}

fn check_costs(case: Case) {
  panel = case.panels()[0]
  plot = panel.plot(knee_of(case))
  expect plot.rarest == F64(case.years.size)
  expect panel.says("The scale is compressed") == (plot.knee is not none)

  for offer in case.offers {
    costs = case.costs(offer)
    highest = costs[costs.size - 1]

    // The legend has a sample of the offer's line just before its name.
    named_at = find_text(panel, offer.name)
    color = panel.shapes[named_at - 1].get("stroke")
    [line, dot, _sample] = panel.shapes.filter(shape => shape.get("stroke") == color)
      else panic("{offer.name} should have a color of its own")
    check_cost_line(line.points(), costs, plot)
    expect dot.number("cx") == plot.right and is_near(dot.number("cy"), plot.y_of(F64(highest)))

    for (label, cents) in [
      ("Premiums", offer.layers.sum(layer => layer.premium.units)),
      ("Average cost", (2 * costs.sum() + costs.size) / (2 * costs.size)),
      ("Highest cost", highest),
    ] {
      expect panel.figure_beside(panel.shapes[find_text(panel, label, named_at)]).units == cents
    }
  }
}

test "each line and its legend give an offer's cost, premiums included" {
  check_costs(any_market())
}

test "the lines are right for any small tables" (sketch: Sketch) { check_costs(sketch.case()) }
