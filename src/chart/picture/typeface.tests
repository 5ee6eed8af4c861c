// Checks that the chart's text fits, by the widths in Liberation Sans, which are also Arial's.
import /src/cover { Offer }
import /src/samples { layer, year }
import /src/comparison { Comparison }
import ../canvas { Area, Font }
import ./cases { Case, Sketch, market }
import ../page
import ./reading { Shape, panels_of }

// Each line has a width in thousandths of an em, a space, and the characters that are that wide.
fn read_widths(text: Str) -> Map<Char, F64> {
  var widths = Map<Char, F64>()
  for line in text.lines() {
    (digits, some(chars)) = line.cut(' ') else panic("a line has a width and its characters")
    for char in chars.chars { widths[char] = reading.number_in(digits) / 1000.0 }
  }

  widths
}

const regular_table: Str = embed "widths/regular.txt"
const bold_table: Str = embed "widths/bold.txt"
const regular: Map<Char, F64> = read_widths(regular_table)
const bold: Map<Char, F64> = read_widths(bold_table)

fn real_width(text: Str, size: F64, weight: Int) -> F64 {
  size * text.char_list().sum(char => {
    (if weight > 400 { bold.get(char) } else { regular.get(char) }) else panic("it was measured")
  })
}

test "no Latin, Greek or Cyrillic character is wider than its estimate" {
  font = each(Font.all)
  expect regular.keys().filter(char => {
    font.width_of("{char}") < real_width("{char}", font.size, font.weight)
  }) == []
}

// Where a line of text begins and ends.
fn extent(text: Shape) -> (F64, F64) {
  weight = text.get("font-weight").to_int() else panic("a text has a weight")
  width = real_width(text.text, text.number("font-size"), weight)
  left = text.number("x") - match text.get("text-anchor") {
    "middle" => width / 2.0
    "end" => width
    else => 0.0
  }

  (left, left + width)
}

type Repeats = Int where 1 <= it <= 60

test "whatever the names, no text leaves the page or runs into the next on its line" (
  picks: [u16],
  repeats: Repeats,
) {
  // The reader of the picture doesn't undo escapes.
  alphabet = regular.keys().filter(char => not `<>&"'`.contains("{char}"))
  word = picks.first_items(8).map(pick => "{alphabet[Int(pick) % alphabet.size]}").join("")
  name = "{word} ".repeat(repeats)
  offers = [Offer(name, []), Offer(name, [layer(name, 10, none, premium: 50_000)])]
  chart =
    page.svg(Comparison([year("a", []), year(name, [1_234_567.89])], offers), "Title", "CHF ", [])

  texts = panels_of(chart).flat_map(panel => panel.all("text"))
  for at, text in texts {
    (left, right) = extent(text)
    expect 0.0 <= left and right <= 1140.0
    for other in texts[..at].filter(other => other.get("y") == text.get("y")) {
      expect extent(other).1 <= left or right <= extent(other).0
    }
  }
}

// What a text or a circle takes up. A line is taken to fill the box around it.
fn box_of(shape: Shape) -> Area {
  if shape.tag == "text" {
    (left, right) = extent(shape)
    (y, size) = (shape.number("y"), shape.number("font-size"))
    return Area { left, right, top: y - 0.91 * size, bottom: y + 0.22 * size }
  }

  xs = if shape.tag == "circle" {
    [-1.0, 1.0].map(side => shape.number("cx") + side * shape.number("r"))
  } else {
    shape.points().map(point => point.0).sorted_by(x => x)
  }

  ys = shape.levels().sorted_by(y => y)
  Area { left: xs[0], right: xs[xs.size - 1], top: ys[0], bottom: ys[ys.size - 1] }
}

fn overlap(one: Area, other: Area) -> Bool {
  one.left <= other.right
    and other.left <= one.right
    and one.top <= other.bottom
    and other.top <= one.bottom
}

fn check_labels_are_clear(case: Case) {
  shapes = case.panels()[0].shapes.filter(shape => shape.tag != "rect")
  boxes = shapes.map(shape => box_of(shape))
  var label_count = 0
  for at, shape in shapes {
    if not (shape.text.starts_with("1 in ") and shape.get("text-anchor") == "end") { continue }
    expect boxes[at].left >= 0.0
    expect boxes.filter(other => overlap(boxes[at], other)) == [boxes[at]]
    label_count += 1
  }

  expect label_count == case.one_ins.size
}

test "no text, flag or line touches a chosen rarity's label" (sketch: Sketch, picks: [u16]) {
  check_labels_are_clear(sketch.case().choosing(picks))
}

test "the labels stay clear however the rarities crowd together" {
  one_ins = each(
    [1, 2, 3, 4, 5, 6, 7, 8],
    [1993, 1994, 1995, 1996, 1997, 1998, 1999, 2000],
    [1, 10, 11, 20, 100, 250, 1000, 2000],
  )
  check_labels_are_clear(Case { ..market(2000, :steady), one_ins })
}
