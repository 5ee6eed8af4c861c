// The panel that compares the offers, by what each costs the client from ordinary years to rare.
import /src/comparison { Comparison, Outcome }
import /src/money { Money }
import /src/rarity { Rarity, position_at }
import ./axes {
  MoneyAxis, legend_left, page_left, page_right, plot_area, plot_left, plot_right, x_of,
}
import ./canvas { Area, Canvas, Pen, Point }
import ./marks { Marks }
import ./rings { Rings }
import ./turns { take_turns }
import ./uprights { Uprights }

// None of these is close to a color that shades a payer.
const colors: [Str] = ["#7b3fb5", "#12906b", "#30363d", "#d6409f", "#8f8416", "#1aa7c0"]
const dash_patterns: [Str] = ["none", "8 4", "2 3", "10 3 2 3"]
const line_width = 2.8

fn pen_of(offer_index: Int) -> Pen {
  Pen {
    color: colors[offer_index % colors.size],
    width: line_width,
    dashes: dash_patterns[offer_index / colors.size % dash_patterns.size],
  }
}

// Offers often differ by thousands in an ordinary year and by millions in the worst. An even scale
// would then hide where they cross.
fn choose_scale(outcomes: [Outcome]) -> MoneyAxis {
  highest = outcomes.map(outcome => outcome.costs[outcome.costs.size - 1]).max()
    else panic("there's an offer")
  medians = outcomes.map(outcome => outcome.costs[outcome.costs.size / 2])
  if medians.filter(median => median > 0).min() is some(ordinary) and highest > ordinary * 8 {
    MoneyAxis.compressed(highest, ordinary)
  } else {
    MoneyAxis.linear(highest)
  }
}

// A cost holds until the next year's rarity, so the line is a staircase and makes up no cost in
// between. Costs only rise, so steps that are less than a pixel apart can be drawn as one. But
// those on both sides of each `quoted` position are kept, so that the line stands at any cost that
// a legend or a sentence gives.
fn staircase(costs: [Money], plot: Area, scale: MoneyAxis, quoted: Set<Int>) -> List<Point> {
  var points: List<Point> = [Point { x: plot_left, y: scale.y_of(costs[0], plot) }]
  for at in 1..costs.size {
    x = x_of(Rarity.at(at, costs.size))
    previous = points[points.size - 1]
    if x - previous.x < 1.0 and not quoted.has(at) and not quoted.has(at - 1) { continue }
    points.push(Point { x, y: scale.y_of(costs[at - 1], plot) })
    points.push(Point { x, y: scale.y_of(costs[at], plot) })
  }

  if costs.size == 1 { points.push(Point { ..points[0], x: plot_right }) }
  points
}

// Where everything goes in and above the plot. `lines` has the corners of each offer's line.
data Layout {
  plot: Area,
  scale: MoneyAxis,
  uprights_top: F64,
  uprights: Uprights,
  marks: Marks,
  lines: List<List<Point>>,
  rings: Rings,
}

// Below `top` come the uprights' labels, then the flags, and then the plot.
fn Layout.new(top: F64, comparison: Comparison, scale: MoneyAxis, one_ins: [Int]) -> Layout {
  year_count = comparison.years.size
  uprights = Uprights(one_ins, year_count)
  marks = Marks(comparison.crossovers(), year_count)
  plot = plot_area(top + 16.0 + uprights.height() + marks.height(), 300.0)

  chosen = one_ins.map(one_in => position_at(one_in, year_count))
  quoted = Set.of(chosen + marks.quoted_positions(year_count))
  lines = comparison.outcomes.map(outcome => staircase(outcome.costs, plot, scale, quoted))
  rings = Rings(marks.crossings(comparison, plot, scale), lines, line_width)
  Layout { plot, scale, uprights_top: top + 8.0, uprights, marks, lines, rings }
}

// Draws the panel below `top`, and returns where it ends.
pub fn draw(
  edit canvas: Canvas,
  top: F64,
  comparison: Comparison,
  currency: Str,
  one_ins: [Int],
) -> F64 {
  scale = choose_scale(comparison.outcomes)
  var note = "Premiums plus the losses that the client keeps. Each offer's years are ranked by this cost, and lower is better."
  if scale.is_compressed() { note.add(" The scale is compressed toward the top.") }
  note_end = canvas.heading(page_left, page_right, top, "What a year costs the client", note)
  layout = Layout(note_end, comparison, scale, one_ins)

  // What's drawn later covers what's drawn earlier, so this order is what keeps each line visible.
  // Anything new in the plot belongs in the background, unless the lines take turns with it.
  axis_end = layout.draw_background(edit canvas, comparison, currency)
  layout.draw_lines(edit canvas)
  layout.rings.draw(edit canvas)
  layout.draw_turns(edit canvas)

  legend_end =
    draw_legend(edit canvas, layout.plot.top - 6.0, comparison.outcomes, currency, one_ins)
  layout.marks.explain(edit canvas, max(axis_end, legend_end) + 12.0, comparison, currency)
}

// Draws all that a line may run along, as one at $0 does the axis, or a step does an upright or a
// flag's stem. Returns where the axis's labels end.
fn Layout.draw_background(self, edit canvas: Canvas, comparison: Comparison, currency: Str) -> F64 {
  year_count = comparison.years.size
  axes.draw_rarity_grid(edit canvas, @plot, year_count)
  @scale.draw(edit canvas, @plot, currency)
  @uprights.draw(edit canvas, @uprights_top, @plot.bottom)
  @marks.draw_flags(edit canvas, comparison, @plot, @scale)
  axes.draw_rarity_axis(
    edit canvas,
    @plot.bottom,
    year_count,
    "How often a year costs this much or more",
  )
}

// Draws each line whole, with the dot at its end.
fn Layout.draw_lines(self, edit canvas: Canvas) {
  for at, points in @lines {
    canvas.line(points, pen_of(at))
    @rings.draw_dot(edit canvas, at, pen_of(at))
  }
}

// Draws pieces of the lines again, where other lines, dots or rings have covered them.
fn Layout.draw_turns(self, edit canvas: Canvas) {
  for turn in take_turns(@lines, line_width, @rings) { canvas.line(turn.points, pen_of(turn.line)) }
}

fn draw_legend(
  edit canvas: Canvas,
  top: F64,
  outcomes: [Outcome],
  currency: Str,
  one_ins: [Int],
) -> F64 {
  left = legend_left + 32.0
  var y = top
  for at, outcome in outcomes {
    canvas.across(legend_left, left - 8.0, y + 8.5, pen_of(at))
    y = canvas.paragraph(left, page_right, y, outcome.offer.name, :strong)
    var figures: List<(Text, Money)> = [
      ("Premiums", outcome.offer.premium),
      ("Average cost", outcome.average_cost()),
      ("Highest cost", outcome.costs[outcome.costs.size - 1]),
    ]
    for one_in in one_ins {
      figures.push(("Cost at 1 in {one_in.with_commas()}", outcome.cost_at(one_in)))
    }

    for (label, amount) in figures {
      y = canvas.figure(left, page_right, y, label, money.exact(amount, currency), :note)
    }

    y += 12.0
  }

  y
}
