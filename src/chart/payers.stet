// One offer's panel, which shades each year's losses by who pays them.
import /src/comparison { Outcome }
import /src/cover { Layer, Offer, Shares }
import /src/money { Money }
import /src/years { Year }
import ./axes { MoneyAxis, legend_left, page_left, page_right, plot_area }
import ./bars { Bar, edge_before, group_years }
import ./canvas { Area, Canvas }

// One of the shaded bands. Each of its details is a paragraph of the legend.
data Part { name: Text, details: List<Text>, color: Text }

// The parts from the bottom of a bar up. The client's are warm, and the insurers' are blue.
fn parts_of(offer: Offer, currency: Str) -> List<Part> {
  var parts: List<Part> = [
    Part { name: "Client: deductibles", details: [], color: "#f6cf8d" },
    Part {
      name: "Client: cap spent",
      details: ["A layer had reached its yearly cap"],
      color: "#ea8a3c",
    },
    Part {
      name: "Client: uninsured",
      details: ["Beyond the reach of every layer"],
      color: "#b23f2d",
    },
  ]
  for at, layer in offer.layers {
    parts.push(Part {
      name: layer.name,
      details: [terms(layer, currency)] + changing_terms(offer, at, currency),
      color: layer_color(at, offer.layers.size),
    })
  }

  parts
}

// What each of the parts pays, in the same order.
fn amounts_of(shares: Shares) -> List<Money> {
  [shares.kept.deductibles, shares.kept.cap_spent, shares.kept.uninsured] + shares.paid
}

fn terms(layer: Layer, currency: Str) -> Text {
  reach = if layer.limit is some(limit) { "Up to {money.exact(limit, currency)}" } else { "All" }
  cap = if layer.yearly_cap is some(most) {
    "at most {money.exact(most, currency)} a year"
  } else {
    "with no yearly cap"
  }

  "{reach} of each loss above {money.exact(layer.deductible, currency)}, {cap}"
}

// The terms that change as the year goes on, apart from any that could never change a figure.
fn changing_terms(offer: Offer, at: Int, currency: Str) -> List<Text> {
  layer = offer.layers[at]
  var sentences = List<Text>()
  if offer.can_drop_down(at) {
    sentences.push(
      "Drops down: it also takes what spent layers below it can't pay, as far as it has room"
    )
  }

  if layer.deductible_cap is some(cap) and layer.deductible > 0 {
    sentences.push(
      "Deductible cap of {money.exact(cap, currency)}: once the client has paid that much in a year "
        + "of the first {money.exact(layer.deductible, currency)} of each loss, that part comes to "
        + "this layer too, on top of any limit"
    )
  }

  if layer.yearly_deductible > 0 {
    sentences.push(
      "Yearly deductible of {money.exact(layer.yearly_deductible, currency)}: "
        + "the client pays that much of what comes to this layer each year, before the layer pays anything"
    )
  }

  sentences
}

// Higher layers are darker.
fn layer_color(at: Int, layer_count: Int) -> Text {
  light = [0x93, 0xc2, 0xe6]
  dark = [0x17, 0x42, 0x70]
  var color = "#"
  for channel in 0..3 {
    color.add(
      (light[channel] + (dark[channel] - light[channel]) * at / max(layer_count - 1, 1)).hex(2)
    )
  }

  color
}

// What each part pays in an average year of these, in cents.
fn mean_amounts(years: [Shares]) -> List<F64> {
  var sums = List.filled(amounts_of(years[0]).size, 0.0)
  for shares in years {
    for part, amount in amounts_of(shares) { sums[part] += F64(amount.units) }
  }

  sums.map(sum => sum / F64(years.size))
}

// Draws the panel below `top`, and returns where it ends. Every offer's panel has the same scale.
pub fn draw(edit canvas: Canvas, top: F64, outcome: Outcome, years: [Year], currency: Str) -> F64 {
  worst = years[years.size - 1]
  heading = "Who pays with {outcome.offer.name}"
  note = "A year's total losses, before premiums of {money.exact(outcome.offer.premium, currency)}."
  note_end = canvas.heading(page_left, page_right, top, heading, note)

  plot = plot_area(note_end + 16.0, 190.0)
  strip = plot_area(plot.bottom + 12.0, 36.0)
  scale = MoneyAxis.linear(worst.total)
  axes.draw_rarity_grid(edit canvas, plot, years.size)
  scale.draw(edit canvas, plot, currency)
  canvas.text(strip.left - 8.0, strip.top + 15.0, "Shares", :note, :end)
  canvas.text(strip.left - 8.0, strip.top + 30.0, "of 100%", :note, :end)

  parts = parts_of(outcome.offer, currency)
  for bar in group_years(years.size) {
    amounts = mean_amounts(outcome.shares[bar.start..bar.end])
    total = amounts.sum()
    if total == 0.0 { continue }
    draw_stack(
      edit canvas,
      column(plot, bar, years.size),
      parts,
      amounts.map(cents => scale.fraction(cents)),
    )
    draw_stack(
      edit canvas,
      column(strip, bar, years.size),
      parts,
      amounts.map(cents => cents / total),
    )
  }

  axis_end = axes.draw_rarity_axis(
    edit canvas,
    strip.bottom,
    years.size,
    "How often a year's losses are this large or larger",
  )
  legend_end =
    draw_legend(edit canvas, plot.top - 6.0, parts, worst, outcome.shares[years.size - 1], currency)
  max(axis_end, legend_end)
}

// The part of a plot that a bar stands in, less a hairline between it and the one before.
fn column(plot: Area, bar: Bar, year_count: Int) -> Area {
  Area {
    ..plot,
    left: edge_before(bar.start, year_count) + 0.6,
    right: edge_before(bar.end, year_count),
  }
}

fn draw_stack(edit canvas: Canvas, area: Area, parts: [Part], fractions: [F64]) {
  var below = 0.0
  for at, fraction in fractions {
    if fraction == 0.0 { continue }
    canvas.fill(
      Area { ..area, top: area.y_at(below + fraction), bottom: area.y_at(below) },
      parts[at].color,
    )
    below += fraction
  }
}

// Lists the parts in the order that they're stacked, with what each pays in the worst year.
fn draw_legend(
  edit canvas: Canvas,
  top: F64,
  parts: [Part],
  worst: Year,
  shares: Shares,
  currency: Str,
) -> F64 {
  var y = canvas.figure(
    legend_left,
    page_right,
    top,
    "Worst year ({worst.name})",
    money.exact(worst.total, currency),
    :strong,
  )
  amounts = amounts_of(shares)
  for at, part in reverse parts {
    y += 7.0
    canvas.fill(
      Area { left: legend_left, right: legend_left + 13.0, top: y + 2.0, bottom: y + 15.0 },
      part.color,
    )
    y = canvas.figure(
      legend_left + 20.0,
      page_right,
      y,
      part.name,
      money.exact(amounts[at], currency),
      :body,
    )
    for index, detail in part.details {
      if index > 0 { y += 4.0 }
      y = canvas.paragraph(legend_left + 20.0, page_right, y, detail, :note)
    }
  }

  y
}
