// The axes: rarity across, which all the plots share, and money up.
import /src/money { Money }
import /src/rarity { Rarity, few_years }
import ./canvas { Area, Canvas, Font, Pen, grid_ink, muted_ink }

pub const page_width = 1140.0
pub const page_left = 32.0
pub const page_right = page_width - page_left
pub const plot_left = 100.0
pub const plot_right = 780.0
pub const legend_left = 820.0

pub fn plot_area(top: F64, height: F64) -> Area {
  Area { left: plot_left, right: plot_right, top, bottom: top + height }
}

// The scale is logarithmic, from 1 in 1 at the left edge to 1 in `year_count` at the right.
pub fn x_of_one_in(one_in: F64, year_count: Int) -> F64 {
  require 1.0 <= one_in <= F64(year_count)

  fraction = if year_count == 1 { 0.5 } else { one_in.ln() / F64(year_count).ln() }
  plot_left + fraction * (plot_right - plot_left)
}

pub fn x_of(rarity: Rarity) -> F64 {
  x_of_one_in(F64(rarity.year_count) / F64(rarity.rank), rarity.year_count)
}

// The series 1, 2, 5, 10, 20, 50 and so on, as far as an Int goes.
const round_numbers: List<Int> = list_round_numbers()

fn list_round_numbers() -> List<Int> {
  var numbers = List<Int>()
  for zeros in 0..=18 {
    for digit in [1, 2, 5] { numbers.push(digit * Int(10).pow(zeros)) }
  }

  numbers
}

fn tick_label(one_in: Int) -> Text {
  if one_in == 1 { "Every year" } else { "1 in {one_in.with_commas()}" }
}

// With more years than this, there's only room to label the powers of ten.
const most_years_for_fine_ticks = 2000

// The T of each "1 in T" along the axis.
fn rarity_ticks(year_count: Int) -> List<Int> {
  require year_count >= 1
  claim every tick in result { 1 <= tick <= year_count }
  claim result.last() == year_count

  last_label_starts = plot_right - Font.note.width_of(tick_label(year_count))
  var ticks = List<Int>()
  for at, tick in round_numbers {
    is_wanted = year_count <= most_years_for_fine_ticks or at % 3 == 0
    if is_wanted
        and 1 <= tick < year_count
        and x_of_one_in(F64(tick), year_count) < last_label_starts {
      ticks.push(tick)
    }
  }

  ticks.push(year_count)
  ticks
}

// Draws what goes behind a plot's data: a line at each tick, and gray where the years are few.
pub fn draw_rarity_grid(edit canvas: Canvas, area: Area, year_count: Int) {
  few_from = if year_count > few_years {
    x_of(Rarity { year_count, rank: few_years })
  } else {
    area.left
  }

  canvas.fill(Area { ..area, left: few_from }, "#f3f4f6")
  for tick in rarity_ticks(year_count) {
    canvas.down(x_of_one_in(F64(tick), year_count), area.top, area.bottom, Pen { color: grid_ink })
  }
}

// Draws the rarity axis along `top`, with its ticks and labels below, and returns where those end.
pub fn draw_rarity_axis(edit canvas: Canvas, top: F64, year_count: Int, meaning: Str) -> F64 {
  canvas.across(plot_left, plot_right, top, Pen { color: muted_ink })
  for tick in rarity_ticks(year_count) {
    x = x_of_one_in(F64(tick), year_count)
    canvas.down(x, top, top + 5.0, Pen { color: muted_ink })
    canvas.text(x, top + 19.0, tick_label(tick), :note, :middle)
  }

  canvas.text((plot_left + plot_right) / 2.0, top + 38.0, meaning, :note, :middle)
  top + 42.0
}

// The ticks rise from zero, and the last is the top of the plot. If there's a `knee`, the scale is
// nearly even below it and logarithmic above, so that it can still show a cost of zero.
pub type MoneyAxis { ticks: List<Money>, knee: Money? = none } where ticks.size >= 2

// Whether the ticks rise from zero to `highest` or beyond, so that no amount is off the scale.
spec fn MoneyAxis.spans(self, highest: Money) -> Bool {
  @ticks[0] == 0
    and @ticks[@ticks.size - 1] >= highest
    and every at in 1..@ticks.size { @ticks[at - 1] < @ticks[at] }
}

// An even scale that reaches `highest` in at most five round steps.
pub fn MoneyAxis.linear(highest: Money) -> MoneyAxis {
  claim result.spans(highest)

  cents = max(highest.units, 1)
  step = round_numbers.first_where(step => cents.ceil_div(step) <= 5)
    else panic("the last step spans any amount")
  MoneyAxis { ticks: List.filled_by(cents.ceil_div(step) + 1, at => Money.units(at * step)) }
}

// A scale that gives room both to amounts near `ordinary` and to a much larger `highest`.
pub fn MoneyAxis.compressed(highest: Money, ordinary: Money) -> MoneyAxis {
  // No power of ten above this one can be held in cents, so the ticks have to end there.
  require 0 < ordinary < highest <= 10_000_000_000_000_000
  claim result.spans(highest)

  has_room_for_all = highest.units / ordinary.units < 1000
  var ticks: List<Money> = [0]
  for at, cents in round_numbers {
    if cents < ordinary.units / 2 or not (has_room_for_all or at % 3 == 0) { continue }
    ticks.push(Money.units(cents))
    if cents >= highest.units { break }
  }

  MoneyAxis { ticks, knee: ordinary }
}

pub fn MoneyAxis.is_compressed(self) -> Bool { @knee is not none }

// How far up the plot an amount is. Cents are a float here, since a bar may be an average.
pub fn MoneyAxis.fraction(self, cents: F64) -> F64 {
  top = F64(@ticks[@ticks.size - 1].units)
  knee = @knee else return cents / top
  (1.0 + cents / F64(knee.units)).ln() / (1.0 + top / F64(knee.units)).ln()
}

pub fn MoneyAxis.y_of(self, amount: Money, area: Area) -> F64 {
  area.y_at(@fraction(F64(amount.units)))
}

pub fn MoneyAxis.draw(self, edit canvas: Canvas, area: Area, currency: Str) {
  for tick in @ticks {
    y = @y_of(tick, area)
    canvas.across(area.left, area.right, y, Pen { color: grid_ink })
    canvas.text(area.left - 8.0, y + 4.0, money.short(tick, currency), :note, :end)
  }
}
