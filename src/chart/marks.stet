// Marks where one offer becomes cheaper than another, with numbered flags and a sentence for each.
import /src/comparison { Comparison, Crossover }
import /src/money
import /src/rarity { Rarity }
import ./axes { MoneyAxis, page_right, plot_left, x_of }
import ./canvas { Area, Canvas, Pen, Point, ink, muted_ink }

const flag_radius = 10.0
const flag_spacing = 2.0 * flag_radius + 3.0

// Two offers that cost nearly the same can cross many times, each a few pixels from the last. Such
// a run shares a flag. Flags that would still collide stand in different lanes, and 0 is the
// lowest.
type Flag { crossovers: List<Crossover>, x: F64, lane: Int }

fn Flag.last(self) -> Crossover { @crossovers[@crossovers.size - 1] }

fn Flag.last_x(self, year_count: Int) -> F64 { x_of(Rarity.at(@last().position, year_count)) }

pub type Marks { flags: List<Flag> }

pub fn Marks.new(crossovers: [Crossover], year_count: Int) -> Marks {
  var flags = List<Flag>()
  var latest_of_pair = Map<(Int, Int), Int>()
  for crossover in crossovers {
    x = x_of(Rarity.at(crossover.position, year_count))
    pair = (min(crossover.cheaper, crossover.dearer), max(crossover.cheaper, crossover.dearer))
    if latest_of_pair.get(pair) is some(at) and x - flags[at].last_x(year_count) < flag_spacing {
      flags[at].crossovers.push(crossover)
    } else {
      latest_of_pair[pair] = flags.size
      flags.push(Flag { crossovers: [crossover], x, lane: free_lane(flags, x) })
    }
  }

  Marks { flags }
}

fn free_lane(earlier: [Flag], x: F64) -> Int {
  taken = Set.of(earlier.filter(flag => x - flag.x < flag_spacing).map(flag => flag.lane))
  var lane = 0
  while taken.has(lane) { lane += 1 }
  lane
}

// The positions of the years whose costs a sentence gives "At" their rarity.
pub fn Marks.quoted_positions(self, year_count: Int) -> List<Int> {
  @flags
    .map(flag => flag.last().position)
    .filter(position => Rarity.at(position, year_count).has_exact_label())
}

// The room that the flags need above the plot.
pub fn Marks.height(self) -> F64 {
  highest_lane = @flags.map(flag => flag.lane).max() else return 0.0
  F64(highest_lane + 1) * flag_spacing
}

// Where the two lines meet.
fn place_of(crossover: Crossover, comparison: Comparison, plot: Area, scale: MoneyAxis) -> Point {
  Point {
    x: x_of(Rarity.at(crossover.position, comparison.years.size)),
    y: scale.y_of(comparison.outcomes[crossover.cheaper].costs[crossover.position], plot),
  }
}

// Draws a flag above the first crossover of each group, with a stem down to it.
pub fn Marks.draw_flags(
  self,
  edit canvas: Canvas,
  comparison: Comparison,
  plot: Area,
  scale: MoneyAxis,
) {
  for flag in @flags {
    foot = place_of(flag.crossovers[0], comparison, plot, scale)
    canvas.down(flag.x, flag.center(plot).y, foot.y, Pen { color: muted_ink, dashes: "2 3" })
  }

  for at, flag in @flags { draw_number(edit canvas, flag.center(plot), at + 1) }
}

// Where the lines meet at each crossover, in a group for each flag.
pub fn Marks.crossings(
  self,
  comparison: Comparison,
  plot: Area,
  scale: MoneyAxis,
) -> List<List<Point>> {
  @flags.map(flag => flag.crossovers.map(crossover => place_of(crossover, comparison, plot, scale)))
}

fn Flag.center(self, plot: Area) -> Point {
  Point { x: @x, y: plot.top - (F64(@lane) + 0.6) * flag_spacing }
}

fn draw_number(edit canvas: Canvas, center: Point, number: Int) {
  canvas.circle(center, flag_radius, "white", Pen { color: ink })
  canvas.text(center.x, center.y + 4.3, "{number}", :body, :middle)
}

// Says what each flag means, below `top`, and returns where that ends.
pub fn Marks.explain(
  self,
  edit canvas: Canvas,
  top: F64,
  comparison: Comparison,
  currency: Str,
) -> F64 {
  if comparison.outcomes.size < 2 { return top }
  left = plot_left - flag_radius
  if @flags.is_empty() {
    return canvas.paragraph(
      left,
      page_right,
      top,
      "No offer overtakes another as the years get rarer.",
      :body,
    )
  }

  var y = top
  for at, flag in @flags {
    draw_number(edit canvas, Point { x: plot_left, y: y + 8.7 }, at + 1)
    y = canvas.paragraph(left + 28.0, page_right, y, flag.sentence(comparison, currency), :body)
      + 6.0
  }

  y
}

// Of a group of crossovers, this describes the last, which is how the lead then stands.
fn Flag.sentence(self, comparison: Comparison, currency: Str) -> Text {
  last = @last()
  cheaper = comparison.outcomes[last.cheaper]
  dearer = comparison.outcomes[last.dearer]
  rarity = Rarity.at(last.position, comparison.years.size)
  lower = money.exact(cheaper.costs[last.position], currency)
  higher = money.exact(dearer.costs[last.position], currency)
  place = if rarity.has_exact_label() { "At" } else { "Just past" }
  change = "{place} {rarity.label()}, {cheaper.offer.name} becomes cheaper than "
    + "{dearer.offer.name}: {lower} against {higher}."
  if @crossovers.size == 1 { return change }

  // An offer that pulls ahead again after a tie hasn't taken the lead from the other.
  var leaders = @crossovers.map(crossover => crossover.cheaper)
  leaders.dedup()
  story = if leaders.size > 1 {
    "the lead changes {leaders.size.with_commas()}"
  } else {
    "{cheaper.offer.name} pulls ahead {@crossovers.size.with_commas()}"
  }

  start = Rarity.at(@crossovers[0].position, comparison.years.size)
  "From {start.label()}, {story} times. {change}"
}
