// The circles on the cost lines: a ring where two lines cross, and a dot at the end of each. Their
// sizes are only given here, and how much of a line they cover follows from those.
import ./canvas { Canvas, Pen, Point, ink }

const ring_radius = 4.0
const ring_pen = Pen { color: ink, width: 1.5 }
const dot_radius = 3.5

// A circle covers some of a line whose middle is nearer than this to its center. Half of each pen's
// width comes on top of the radius, and a dot is outlined with its own line's pen.
fn reach_of(line_width: F64) -> F64 {
  max(
    ring_radius + (ring_pen.width + line_width) / 2.0,
    dot_radius + (line_width + line_width) / 2.0,
  )
}

// The center of each ring, and of each line's dot.
pub type Rings { rings: List<Point>, dots: List<Point>, reach: F64 }

// `crossings` has the places where lines meet, in a group for each flag. Those of a group that are
// under a pixel apart share a ring.
pub fn Rings.new(crossings: [List<Point>], lines: [List<Point>], line_width: F64) -> Rings {
  var rings = List<Point>()
  for group in crossings {
    var last_x = F64.min_value()
    for place in group {
      if place.x - last_x < 1.0 { continue }
      rings.push(place)
      last_x = place.x
    }
  }

  Rings { rings, dots: lines.map(points => points[points.size - 1]), reach: reach_of(line_width) }
}

pub fn Rings.draw(self, edit canvas: Canvas) {
  for ring in @rings { canvas.circle(ring, ring_radius, "white", ring_pen) }
}

pub fn Rings.draw_dot(self, edit canvas: Canvas, line: Int, pen: Pen) {
  canvas.circle(@dots[line], dot_radius, pen.color, pen)
}

// Whether a ring or a dot may cover some of a line that passes through this point.
pub fn Rings.cover(self, point: Point) -> Bool {
  @rings.any(ring => @reaches(ring, point)) or @dots.any(dot => @reaches(dot, point))
}

fn Rings.reaches(self, center: Point, point: Point) -> Bool {
  (center.x - point.x).powi(2) + (center.y - point.y).powi(2) < @reach.powi(2)
}
