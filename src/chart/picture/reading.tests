// Reads a finished chart as a client would, by its labels and legends. It uses none of the code
// that draws, so that a slip there can't cancel out here.
import /src/money { Money }

// Lengths are written to a hundredth of a pixel, and an edge may be the sum of two of them.
pub const rounding = 0.0101

pub fn is_near(one: F64, other: F64) -> Bool { (one - other).abs() <= rounding }

// An element of the SVG, with any text that's in it.
pub data Shape { tag: Text, attributes: Map<Text, Text>, text: Text }

pub fn Shape.get(self, name: Str) -> Str { @attributes.get(name) else "" }

pub fn Shape.number(self, name: Str) -> F64 { number_in(@get(name)) }

pub fn Shape.points(self) -> List<(F64, F64)> {
  @get("points").words().map(point => {
    (x, y) = point.cut(',')
    (number_in(x), number_in(y else ""))
  })
}

// The y of each of its corners, or of a circle's top and bottom, or of a text's baseline.
pub fn Shape.levels(self) -> List<F64> {
  match @tag {
    "polyline" => @points().map(point => point.1)
    "circle" => [@number("cy") - @number("r"), @number("cy") + @number("r")]
    "rect" => [@number("y"), @number("y") + @number("height")]
    else => [@number("y")]
  }
}

// The y of a line where it last passes x.
pub fn y_along(line: [(F64, F64)], x: F64) -> F64 {
  at = line.partition_point(point => point.0 <= x)
  if at == 0 { return line[0].1 }
  (from_x, from_y) = line[at - 1]
  (to_x, to_y) = line.get(at) else return from_y
  from_y + (to_y - from_y) * (x - from_x) / (to_x - from_x)
}

// Whether the line passes through the point, allowing for the rounding of both.
pub fn is_on(line: [(F64, F64)], point: (F64, F64)) -> Bool {
  (x, y) = point
  line[0].0 <= x <= line[line.size - 1].0
    and y_along(line, x + rounding) - rounding <= y <= y_along(line, x - rounding) + rounding
}

pub fn number_in(text: Str) -> F64 {
  text.replace(",", "").to_float() else panic("'{text}' isn't a number")
}

// Reads an amount such as $1,250.50.
pub fn amount_in(text: Str) -> Money {
  Money.read(text.trim_prefix("$").replace(",", "")) else panic("'{text}' isn't an amount")
}

// Reads a label such as $1.5M, in cents.
fn cents_in(label: Str) -> F64 {
  digits = label.trim_prefix("$")
  for (suffix, size) in [("k", 1e3), ("M", 1e6), ("B", 1e9), ("T", 1e12)] {
    if digits.strip_suffix(suffix) is some(count) { return number_in(count) * size * 100.0 }
  }

  number_in(digits) * 100.0
}

fn shape_of(source: Str) -> Shape {
  (inside, text) = source.cut('>')
  (tag, rest) = inside.cut(' ')
  var attributes = Map<Text, Text>()
  for pair in (rest else "").split('"').list().chunks(2) {
    if pair is [name, value] { attributes[name.trim().trim_suffix("=")] = value }
  }

  Shape { tag, attributes, text: text else "" }
}

// A heading, and all that's drawn from there to the next.
pub data Panel { heading: Text, top: F64, shapes: List<Shape> = [] }

pub fn panels_of(svg: Str) -> List<Panel> {
  var panels = List<Panel>()
  for source in svg.split('<') {
    if source.starts_with("/") { continue }
    shape = shape_of(source)
    if shape.get("font-size") == "18" {
      panels.push(Panel { heading: shape.text, top: shape.number("y") - 18.0 })
    } else if not panels.is_empty() {
      panels[panels.size - 1].shapes.push(shape)
    }
  }

  panels
}

pub fn page_height(svg: Str) -> F64 { shape_of(svg.trim_prefix("<")).number("height") }

pub fn Panel.all(self, tag: Str) -> List<Shape> { @shapes.filter(shape => shape.tag == tag) }

pub fn Panel.says(self, words: Str) -> Bool { @shapes.any(shape => shape.text.contains(words)) }

// The position among the shapes of the first text that says this, at or after `from`.
pub fn Panel.find_text(self, text: Str, from: Int = 0) -> Int {
  from + (@shapes[from..].find_where(shape => shape.text == text) else panic("no '{text}'"))
}

// The legend has a sample of an offer's line just before its name.
pub fn Panel.color_of(self, offer: Str) -> Str { @shapes[@find_text(offer) - 1].get("stroke") }

pub fn Panel.line_of(self, offer: Str) -> Shape {
  color = @color_of(offer)
  @shapes.first_where(shape => shape.get("stroke") == color)
    else panic("{offer} should have a line")
}

// The rings at the crossovers.
pub fn Panel.rings(self) -> List<Shape> { @all("circle").filter(circle => circle.get("r") == "4") }

// The color behind the years that are too few to rely on.
pub const gray_ground = "#f3f4f6"

// The lines at the chosen rarities.
pub fn Panel.uprights(self) -> List<Shape> {
  @shapes.filter(shape => shape.get("stroke") == "#9aa5b1")
}

// The text that's level with a label, at the right of a legend.
pub fn Panel.figure_beside(self, label: Shape) -> Money {
  [figure] = @shapes.filter(shape => {
    shape.get("text-anchor") == "end"
      and shape.get("y") == label.get("y")
      and shape.number("x") > label.number("x")
  }) else panic("'{label.text}' should have one figure")

  amount_in(figure.text)
}

// Where a panel's plot is, and what its axes say that each place in it means.
pub data Plot {
  left: F64,
  right: F64,
  top: F64,
  bottom: F64,
  highest: F64,  // the cents at the top
  rarest: F64,   // the T of "1 in T" at the right
  knee: F64?,
}

// The x of the year at this position, counting from the mildest.
pub fn Plot.x_of_year(self, position: Int) -> F64 { @x_of(@rarest / (@rarest - F64(position))) }

pub fn Plot.x_of(self, one_in: F64) -> F64 {
  @left + (@right - @left) * if @rarest == 1.0 { 0.5 } else { one_in.ln() / @rarest.ln() }
}

pub fn Plot.y_of(self, cents: F64) -> F64 {
  fraction = if @knee is some(knee) {
    (1.0 + cents / knee).ln() / (1.0 + @highest / knee).ln()
  } else {
    cents / @highest
  }

  @bottom - fraction * (@bottom - @top)
}

// Takes the scales from the labels at their ends, and expects the other labels and the grid to
// agree. The labels don't give a compressed scale's knee, so the caller does.
pub fn Panel.plot(self, knee: F64? = none) -> Plot {
  grid = @shapes.filter(shape => shape.get("stroke") == "#e1e5ea").map(line => line.points())
  money_lines = grid.filter(line => line[0].1 == line[1].1)
  rarity_lines = grid.filter(line => line[0].0 == line[1].0)
  (left, bottom) = money_lines[0][0]
  (right, top) = money_lines[money_lines.size - 1][1]

  amounts = @all("text").filter(label => label.text.starts_with("$") and label.number("x") < left)
  rarities = @all("text").filter(label => label.number("y") > bottom).filter_map(label => {
    one_in = if label.text == "Every year" { "1" } else { try label.text.strip_prefix("1 in ") }
    some((number_in(one_in), label.number("x")))
  })

  highest = cents_in(amounts[amounts.size - 1].text)
  plot = Plot { left, right, top, bottom, highest, rarest: rarities[rarities.size - 1].0, knee }

  expect amounts.size == money_lines.size and rarities.size == rarity_lines.size
  for at, label in amounts {
    y = plot.y_of(cents_in(label.text))
    expect is_near(money_lines[at][0].1, y) and is_near(label.number("y") - 4.0, y)
  }

  for at, (one_in, x) in rarities {
    expect one_in <= plot.rarest and is_near(x, plot.x_of(one_in)) and rarity_lines[at][0].0 == x
  }

  plot
}
