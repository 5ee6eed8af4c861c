// The panel that compares the offers, by what each costs the client from ordinary years to rare.
import /src/comparison { Comparison, Outcome }
import /src/money { Money }
import /src/rarity { Rarity, position_at }
import ./axes {
  MoneyAxis, legend_left, page_left, page_right, plot_area, plot_left, plot_right, x_of,
}
import ./canvas { Area, Canvas, Pen, Point }
import ./marks { Marks }
import ./rings { Rings }
import ./turns { take_turns }
import ./uprights { Uprights }

// None of these is close to a color that shades a payer.
const colors: [Str] = ["#7b3fb5", "#12906b", "#30363d", "#d6409f", "#8f8416", "#1aa7c0"]
const dash_patterns: [Str] = ["none", "8 4", "2 3", "10 3 2 3"]
const line_width = 2.8

fn pen_of(offer_index: Int) -> Pen {
  Pen {
    color: colors[offer_index % colors.size],
    width: line_width,
    dashes: dash_patterns[offer_index / colors.size % dash_patterns.size],
  }
}

// Offers often differ by thousands in an ordinary year and by millions in the worst. An even scale
// would then hide where they cross.
fn choose_scale(outcomes: [Outcome]) -> MoneyAxis {
  highest = outcomes.map(outcome => outcome.costs[outcome.costs.size - 1]).max()
    else panic("there's an offer")
  medians = outcomes.map(outcome => outcome.costs[outcome.costs.size / 2])
  if medians.filter(median => median > 0).min() is some(ordinary) and highest > ordinary * 8 {
    MoneyAxis.compressed(highest, ordinary)
  } else {
    MoneyAxis.linear(highest)
  }
}

// A cost holds until the next year's rarity, so the line is a staircase and makes up no cost in
// between. Costs only rise, so steps that are less than a pixel apart can be drawn as one. But
// those on both sides of each `quoted` position are kept, so that the line stands at any cost that
// a legend or a sentence gives.
fn staircase(
  costs: [Money],
  plot: Area,
  scale: MoneyAxis,
  quoted: Set<Int> = Set(),
) -> List<Point> {
  var points: List<Point> = [Point { x: plot_left, y: scale.y_of(costs[0], plot) }]
  for at in 1..costs.size {
    x = x_of(Rarity.at(at, costs.size))
    previous = points[points.size - 1]
    if x - previous.x < 1.0 and not quoted.has(at) and not quoted.has(at - 1) { continue }
    points.push(Point { x, y: scale.y_of(costs[at - 1], plot) })
    points.push(Point { x, y: scale.y_of(costs[at], plot) })
  }

  if costs.size == 1 { points.push(Point { ..points[0], x: plot_right }) }
  points
}

// Draws the panel below `top`, and returns where it ends.
pub fn draw(
  edit canvas: Canvas,
  top: F64,
  comparison: Comparison,
  currency: Str,
  one_ins: [Int],
) -> F64 {
  year_count = comparison.years.size
  scale = choose_scale(comparison.outcomes)
  var note = "Premiums plus the losses that the client keeps. Each offer's years are ranked by this cost, and lower is better."
  if scale.is_compressed() { note.add(" The scale is compressed toward the top.") }
  note_end = canvas.heading(page_left, page_right, top, "What a year costs the client", note)

  marks = Marks(comparison.crossovers(), year_count)
  uprights = Uprights(one_ins, year_count)
  plot = plot_area(note_end + 16.0 + uprights.height() + marks.height(), 300.0)
  axes.draw_rarity_grid(edit canvas, plot, year_count)
  scale.draw(edit canvas, plot, currency)
  uprights.draw(edit canvas, note_end + 8.0, plot.bottom)
  marks.draw_flags(edit canvas, comparison, plot, scale)
  axis_end = axes.draw_rarity_labels(
    edit canvas,
    plot.bottom,
    year_count,
    "How often a year costs this much or more",
  )

  chosen = one_ins.map(one_in => position_at(one_in, year_count))
  quoted = Set.of(chosen + marks.quoted_positions(year_count))
  lines = comparison.outcomes.map(outcome => staircase(outcome.costs, plot, scale, quoted))
  rings = Rings(marks.crossings(comparison, plot, scale), lines, line_width)
  for at, points in lines {
    canvas.line(points, pen_of(at))
    rings.draw_dot(edit canvas, at, pen_of(at))
  }

  rings.draw(edit canvas)

  // These come last, since the dots and the rings can cover a line too.
  for turn in take_turns(lines, line_width, rings) { canvas.line(turn.points, pen_of(turn.line)) }

  legend_end = draw_legend(edit canvas, plot.top - 6.0, comparison.outcomes, currency, one_ins)
  marks.explain(edit canvas, max(axis_end, legend_end) + 12.0, comparison, currency)
}

fn draw_legend(
  edit canvas: Canvas,
  top: F64,
  outcomes: [Outcome],
  currency: Str,
  one_ins: [Int],
) -> F64 {
  left = legend_left + 32.0
  var y = top
  for at, outcome in outcomes {
    canvas.across(legend_left, left - 8.0, y + 8.5, pen_of(at))
    y = canvas.paragraph(left, page_right, y, outcome.offer.name, :strong)
    var figures: List<(Text, Money)> = [
      ("Premiums", outcome.offer.premium),
      ("Average cost", outcome.average_cost()),
      ("Highest cost", outcome.costs[outcome.costs.size - 1]),
    ]
    for one_in in one_ins {
      figures.push(("Cost at 1 in {one_in.with_commas()}", outcome.cost_at(one_in)))
    }

    for (label, amount) in figures {
      y = canvas.figure(left, page_right, y, label, money.exact(amount, currency), :note)
    }

    y += 12.0
  }

  y
}
