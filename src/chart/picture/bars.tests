// Checks each offer's panel of who pays: its shaded bars and its legend.
import /src/cover { Offer }
import /src/money { exact }
import /src/years { Year }
import ./cases { Case, Sketch, any_market }
import ./reading { Panel, Shape, gray_ground, is_near, rounding }

// What the legend calls each payer, with the cents that it pays in a year, from the bottom up.
fn payments(offer: Offer, year: Year) -> List<(Text, Int)> {
  shares = offer.split_year(year)
  var payments: List<(Text, Int)> = [
    ("Client: deductibles", shares.kept.deductibles.units),
    ("Client: cap spent", shares.kept.cap_spent.units),
    ("Client: uninsured", shares.kept.uninsured.units),
  ]
  for at, layer in offer.layers { payments.push((layer.name, shares.paid[at].units)) }
  payments
}

// A layer's entry runs from its name to the next swatch.
fn check_changing_terms(panel: Panel, offer: Offer, at: Int) {
  layer = offer.layers[at]
  rest = panel.shapes[panel.find_text(layer.name)..]
  entry = rest[..rest.find_where(shape => shape.tag == "rect") else panic("the client comes last")]
  words = entry.map(shape => shape.text).join(" ")

  expect words.contains("Drops down")
    == (layer.drops_down and offer.layers[..at].any(lower => lower.yearly_cap is not none))
  for (term, amount) in [
    ("Deductible cap", if layer.deductible > 0 { layer.deductible_cap else 0 } else { 0 }),
    ("Yearly deductible", layer.yearly_deductible),
  ] {
    expect words.contains(term) == (amount > 0)
    expect words.contains("{term} of {exact(amount, "$")}:") == (amount > 0)
  }
}

// Checks the legend's figures for the worst year, and returns each payer's color.
fn check_legend(panel: Panel, offer: Offer, worst: Year) -> List<Text> {
  expect panel.figure_beside(panel.shapes[panel.find_text("Worst year ({worst.name})")])
    == worst.total

  // A layer's terms follow its name, and may be wrapped.
  words = panel.all("text").map(text => text.text).join(" ")
  for layer in offer.layers {
    limit = if layer.limit is some(most) { "Up to {exact(most, "$")}" } else { "All" }
    cap = if layer.yearly_cap is some(most) { "at most {exact(most, "$")} a" } else { "with no" }
    expect words.contains(
      " {layer.name} {limit} of each loss above {exact(layer.deductible, "$")}, {cap} year"
    )
  }

  for at in 0..offer.layers.size { check_changing_terms(panel, offer, at) }

  var colors = List<Text>()
  for (name, cents) in payments(offer, worst) {
    label = panel.shapes[panel.find_text(name)]
    expect panel.figure_beside(label).units == cents
    [swatch] = panel.all("rect").filter(rect => {
      0.0 < label.number("x") - rect.number("x") < 25.0
        and 0.0 < label.number("y") - rect.number("y") < 13.0
    }) else panic("'{name}' should have one swatch")

    expect not colors.has(swatch.get("fill"))
    colors.push(swatch.get("fill"))
  }

  colors
}

// Expects a band for each payer that pays anything, stacked up from `bottom` with no gaps.
fn check_stack(bands: [Shape], colors: [Text], heights: [F64], bottom: F64) {
  var y = bottom, drawn = 0
  for payer, height in heights {
    if height == 0.0 { continue }
    y -= height
    band = bands.get(drawn) else panic("a band is missing")
    expect band.get("fill") == colors[payer] and band.get("width") == bands[0].get("width")
    expect is_near(band.number("y"), y) and is_near(band.number("height"), height)
    drawn += 1
  }

  expect drawn == bands.size
}

const hairline = 0.6
const strip_gap = 12.0
const strip_height = 36.0

// `years` runs from the mildest to the worst.
fn check_bars(panel: Panel, offer: Offer, years: [Year]) {
  plot = panel.plot()
  colors = check_legend(panel, offer, years[years.size - 1])
  bands = panel.all("rect").filter(rect => {
    rect.number("x") < plot.right and rect.get("fill") != gray_ground
  })

  var times_shown = List.filled(years.size, 0)
  for bar in bands.chunks_by(band => band.number("x")) {
    left = bar[0].number("x") - hairline - rounding
    right = bar[0].number("x") + bar[0].number("width") + rounding
    expect plot.left - 2.0 * rounding <= left < right <= plot.right + 2.0 * rounding

    // A bar is the average of the years whose rarities it stands over.
    var sums = List.filled(colors.size, 0), count = 0
    for at, year in years {
      if not (left <= plot.x_of_year(at) <= right) { continue }
      for payer, (_, cents) in payments(offer, year) { sums[payer] += cents }
      times_shown[at] += 1
      count += 1
      expect count == 1 or (years.size > 50 and at < years.size - 9)
    }

    heights = sums.map(sum => plot.bottom - plot.y_of(F64(sum) / F64(count)))
    expect heights.sum() <= plot.bottom - plot.top + rounding
    check_stack(bar.filter(band => band.number("y") <= plot.bottom), colors, heights, plot.bottom)
    check_stack(
      bar.filter(band => band.number("y") > plot.bottom),
      colors,
      sums.map(sum => strip_height * F64(sum) / F64(sums.sum())),
      plot.bottom + strip_gap + strip_height,
    )
  }

  // Only a year without losses may have no bar.
  for at, times in times_shown { expect times == 1 or (times == 0 and years[at].total == 0) }
}

fn check_payers(case: Case) {
  panels = case.panels()[1..]
  expect panels.map(panel => panel.heading)
    == case.offers.map(offer => "Who pays with {offer.name}")
  for at, offer in case.offers {
    expect panels[at].says("before premiums of {exact(offer.premium, "$")}.")
    expect panels[at].plot().highest == panels[0].plot().highest
    check_bars(panels[at], offer, case.years.sorted_by(year => year.total))
  }
}

test "each bar is shaded by who pays in the years that it stands over" {
  check_payers(any_market())
}

test "the bars are right for any small tables" (sketch: Sketch) { check_payers(sketch.case()) }
