// Works out what a viewer shows at a point, once the later shapes have covered the earlier ones.
import ./reading { Shape }

// A straight part of a line, whose ends are cut square, or a disc if its ends are the same.
data Daub { from: (F64, F64), to: (F64, F64), radius: F64, color: Text }

fn Daub.covers(self, x: F64, y: F64) -> Bool {
  (dx, dy) = (x - @from.0, y - @from.1)
  (run, rise) = (@to.0 - @from.0, @to.1 - @from.1)
  length = (run * run + rise * rise).sqrt()
  if length == 0.0 { return dx * dx + dy * dy <= @radius * @radius }
  0.0 <= (dx * run + dy * rise) / length <= length
    and (dx * rise - dy * run).abs() / length <= @radius
}

// A dashed line is taken to cover its gaps too.
fn daubs_of(shape: Shape) -> List<Daub> {
  if shape.tag != "circle" and shape.tag != "polyline" { return [] }
  color = shape.get("stroke")
  half = shape.number("stroke-width") / 2.0
  if shape.tag == "circle" {
    center = (shape.number("cx"), shape.number("cy"))
    return [
      Daub { from: center, to: center, radius: shape.number("r") + half, color },
      Daub { from: center, to: center, radius: shape.number("r") - half, color: shape.get("fill") },
    ]
  }

  var points = shape.points(), daubs = List<Daub>()
  points.dedup()
  for at in 1..points.size {
    daubs.push(Daub { from: points[at - 1], to: points[at], radius: half, color })
    if at > 1 {
      daubs.push(Daub { from: points[at - 1], to: points[at - 1], radius: half, color })
    }
  }

  daubs
}

// Each tile lists the daubs that may reach into it, in the order in which they're drawn.
pub type Screen { daubs: List<Daub>, tiles: Map<(Int, Int), List<Int>> }

fn tile_of(length: F64) -> Int {
  (length / 8.0).floor().to_int() else panic("it's on the page")
}

// Shows the lines and the circles among these shapes.
pub fn Screen.new(shapes: [Shape]) -> Screen {
  daubs = shapes.flat_map(shape => daubs_of(shape))
  var tiles = Map<(Int, Int), List<Int>>()
  for at, Daub { from, to, radius, .. } in daubs {
    for column in tile_of(min(from.0, to.0) - radius)..=tile_of(max(from.0, to.0) + radius) {
      for row in tile_of(min(from.1, to.1) - radius)..=tile_of(max(from.1, to.1) + radius) {
        tiles.get_or_insert((column, row), []).push(at)
      }
    }
  }

  Screen { daubs, tiles }
}

pub fn Screen.color_at(self, x: F64, y: F64) -> Str? {
  tile = try @tiles.get((tile_of(x), tile_of(y)))
  @daubs[try tile.last_where(at => @daubs[at].covers(x, y))].color
}

// Whether a square of about a pixel has just this color. A thinner sliver is only a tint.
pub fn Screen.shows(self, color: Str, x: F64, y: F64) -> Bool {
  [(0.0, 0.0), (-0.45, -0.45), (-0.45, 0.45), (0.45, -0.45), (0.45, 0.45)].all(((dx, dy)) => {
    @color_at(x + dx, y + dy) == color
  })
}

pub const stride = 0.5

// Points along a line, a stride apart.
pub fn walk(line: Shape) -> List<(F64, F64)> {
  corners = line.points()
  var points = List<(F64, F64)>(), gone = 0.0
  for at in 1..corners.size {
    (x, y) = corners[at - 1]
    (run, rise) = (corners[at].0 - x, corners[at].1 - y)
    length = (run * run + rise * rise).sqrt()
    while gone < length {
      points.push((x + run * gone / length, y + rise * gone / length))
      gone += stride
    }

    gone -= length
  }

  points
}
