// Draws shapes and text as SVG. Lengths are in pixels, and y grows downward.
import markup
import unicode

pub const ink = "#1f2933"
pub const muted_ink = "#5c6773"
pub const grid_ink = "#e1e5ea"

pub table Font | size: F64 | weight: Int | color: Str {
  title        | 28.0      | 700         | ink
  heading      | 18.0      | 700         | ink
  strong       | 13.0      | 700         | ink
  body         | 13.0      | 400         | ink
  note         | 12.0      | 400         | muted_ink
}

pub fn Font.line_height(self) -> F64 { @size * 1.35 }

// The most that a character takes in regular Arial, in ems.
fn ems_of(char: Char) -> F64 {
  match char {
    ' ' | ',' | '.' | ':' | 'I' | 'f' | 'i' | 'j' | 'l' | 't' => 0.33
    '(' | ')' | '-' | 'r' => 0.37
    'M' | 'W' | 'm' | 'w' | '%' => 0.95
    'G' | 'O' | 'Q' => 0.78
    'A'..='Z' | '&' => 0.73
    'a'..='z' | '0'..='9' | '$' => 0.57
    _ if "æœŵŉďπσφψωώжмфшщъыюљњ©®¼½¾".contains("{char}") => 0.95
    _ if "@ÆŒŴΉΜΨΎЂЋЉЊЖМШЩЫЮ—…™№".contains("{char}") => 1.08
    _ if unicode.is_upper(char) => 0.81
    else => 0.62 * F64(unicode.display_width("{char}"))
  }
}

// The viewer chooses the typeface, so this is an estimate, and it errs on the wide side.
pub fn Font.width_of(self, text: Str) -> F64 {
  var ems = 0.0
  for char in text.chars { ems += ems_of(char) }
  ems * @size * if @weight > 400 { 1.08 } else { 1.0 }
}

// Breaks text into lines between words, or inside a word that's too long for a line of its own.
pub fn Font.wrap(self, text: Str, width: F64) -> List<Text> {
  var lines = List<Text>(), line = ""
  for word in text.words() {
    if not line.is_empty() {
      if @width_of("{line} {word}") > width {
        lines.push(replace(edit line, ""))
      } else {
        line.add(" ")
      }
    }

    for letter in unicode.graphemes(word) {
      if not line.is_empty() and @width_of("{line}{letter}") > width {
        lines.push(replace(edit line, ""))
      }

      line.add(letter)
    }
  }

  lines + [line]
}

pub type Anchor = start | middle | end

pub data Point { x: F64, y: F64 }

pub data Area { left: F64, right: F64, top: F64, bottom: F64 }

pub fn Area.height(self) -> F64 { @bottom - @top }

// The y that's this fraction of the way up.
pub fn Area.y_at(self, fraction: F64) -> F64 { @bottom - fraction * @height() }

pub type Canvas { shapes: List<Html> }

pub fn Canvas.new() -> Canvas { Canvas { shapes: [] } }

fn px(length: F64) -> Text { length.to_fixed(2).without_trailing_zeros() }

// Draws one line of text, whose baseline is at y.
pub fn Canvas.text(edit self, x: F64, y: F64, text: Str, font: Font, anchor: Anchor = :start) {
  @shapes.push("""
    <text x="{px(x)}" y="{px(y)}" font-size="{px(font.size)}" font-weight="{font.weight}" fill="{font.color}" text-anchor="{anchor.name}">{text}</text>
    """)
}

// Draws wrapped text downward from `top`, and returns where it ends.
pub fn Canvas.paragraph(edit self, left: F64, right: F64, top: F64, text: Str, font: Font) -> F64 {
  var y = top
  for line in font.wrap(text, right - left) {
    @text(left, y + font.size, line, font)
    y += font.line_height()
  }

  y
}

// Draws a panel's heading with a note below it, and returns where they end.
pub fn Canvas.heading(edit self, left: F64, right: F64, top: F64, text: Str, note: Str) -> F64 {
  heading_end = @paragraph(left, right, top, text, :heading)
  @paragraph(left, right, heading_end, note, :note)
}

// Draws a paragraph with a number at the right of its first line, and returns where it ends.
pub fn Canvas.figure(
  edit self,
  left: F64,
  right: F64,
  top: F64,
  label: Str,
  number: Str,
  font: Font,
) -> F64 {
  @text(right, top + font.size, number, font, :end)
  @paragraph(left, right - font.width_of(number) - 8.0, top, label, font)
}

pub fn Canvas.fill(edit self, area: Area, color: Str) {
  @shapes.push("""
    <rect x="{px(area.left)}" y="{px(area.top)}" width="{px(area.right - area.left)}" height="{px(area.height())}" fill="{color}"/>
    """)
}

pub data Pen { color: Str, width: F64 = 1.0, dashes: Str = "none" }

pub fn Canvas.line(edit self, points: [Point], pen: Pen) {
  path = points.map(point => "{px(point.x)},{px(point.y)}").join(" ")
  @shapes.push("""
    <polyline points="{path}" fill="none" stroke="{pen.color}" stroke-width="{px(pen.width)}" stroke-dasharray="{pen.dashes}" stroke-linejoin="round"/>
    """)
}

pub fn Canvas.circle(edit self, center: Point, radius: F64, color: Str, pen: Pen) {
  @shapes.push("""
    <circle cx="{px(center.x)}" cy="{px(center.y)}" r="{px(radius)}" fill="{color}" stroke="{pen.color}" stroke-width="{px(pen.width)}"/>
    """)
}

pub fn Canvas.across(edit self, left: F64, right: F64, y: F64, pen: Pen) {
  @line([Point { x: left, y }, Point { x: right, y }], pen)
}

pub fn Canvas.down(edit self, x: F64, top: F64, bottom: F64, pen: Pen) {
  @line([Point { x, y: top }, Point { x, y: bottom }], pen)
}

pub fn Canvas.svg(self, title: Str, width: F64, height: F64) -> Text {
  picture: Html = """
    <svg xmlns="http://www.w3.org/2000/svg" width="{px(width)}" height="{px(height)}" viewBox="0 0 {px(width)} {px(height)}" font-family="Helvetica, Arial, sans-serif">
    <title>{title}</title>
    <rect width="100%" height="100%" fill="white"/>
    {@shapes}
    </svg>

    """
  picture.xml()
}
