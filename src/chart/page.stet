// Lays out the whole chart, one panel below another.
import /src/comparison { Comparison }
import /src/rarity { few_years }
import ./axes { page_left, page_right, page_width }
import ./canvas { Canvas }
import ./costs
import ./payers

const panel_gap = 28.0

// `one_ins` has the T of each 1 in T that the user chose, from ordinary to rare.
pub fn svg(comparison: Comparison, title: Str, currency: Str, one_ins: [Int]) -> Text {
  var canvas = Canvas()
  var y = canvas.paragraph(page_left, page_right, 24.0, title, :title)
  y = canvas.paragraph(page_left, page_right, y, introduction(comparison.years.size), :body)
  y = costs.draw(edit canvas, y + panel_gap, comparison, currency, one_ins)
  for outcome in comparison.outcomes {
    y = payers.draw(edit canvas, y + panel_gap, outcome, comparison.years, currency)
  }

  y = canvas.paragraph(page_left, page_right, y + panel_gap, footnote(comparison), :note)
  canvas.svg(title, page_width, (y + 24.0).ceil())
}

fn introduction(year_count: Int) -> Text {
  "From {year_count.with_noun("possible year", "possible years")}, which can show nothing rarer than "
    + "1 in {year_count.with_commas()}. Figures on a gray ground rest on {few_years} years or fewer."
}

fn footnote(comparison: Comparison) -> Text {
  any_drops_down = comparison.outcomes.any(outcome => outcome.offer.has_drop_down())
  consequence = if any_drops_down {
    "higher layers that drop down take what they have room for, and the client keeps the rest"
  } else {
    "the client keeps its slice of later losses, and no higher layer drops down"
  }

  """
    Where years crowd together, a bar is their average. The worst year is the one with the largest
    losses, which may not be the one that costs the client most. When a layer's yearly cap is spent,
    {consequence}.
    """
}
