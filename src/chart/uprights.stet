// Marks each chosen rarity with an upright line across the plot of costs, and a label above it.
import ./axes { x_of_one_in }
import ./canvas { Canvas, Font, Pen }

// Darker than the grid, and lighter than a flag's stem, which may run along it.
const color = "#9aa5b1"

// A label is just left of its own line, and farther than that from any other that's as tall.
const label_gap = 4.0
const clearance = 14.0
const lane_height = Font.note.line_height()

// The line ends beside its label. Lane 0 is the lowest.
type Upright { label: Text, x: F64, lane: Int }

pub type Uprights { uprights: List<Upright> }

// The rarities run from ordinary to rare. Each label is raised above the earlier lines that it
// reaches over, so that it meets neither them nor their labels.
pub fn Uprights.new(one_ins: [Int], year_count: Int) -> Uprights {
  var uprights = List<Upright>()
  for one_in in one_ins {
    label = "1 in {one_in.with_commas()}"
    x = x_of_one_in(F64(one_in), year_count)
    reach = x - label_gap - Font.note.width_of(label) - clearance
    lane = lanes_of(uprights.filter(earlier => earlier.x > reach))
    uprights.push(Upright { label, x, lane })
  }

  Uprights { uprights }
}

// How many lanes it takes to hold these.
fn lanes_of(uprights: [Upright]) -> Int { uprights.map(upright => upright.lane + 1).max() else 0 }

// The room that the labels need.
pub fn Uprights.height(self) -> F64 { F64(lanes_of(@uprights)) * lane_height }

// Draws the labels below `top`, and the lines from there down to `bottom`.
pub fn Uprights.draw(self, edit canvas: Canvas, top: F64, bottom: F64) {
  for upright in @uprights {
    y = top + @height() - F64(upright.lane + 1) * lane_height
    canvas.down(upright.x, y, bottom, Pen { color })
    canvas.text(upright.x - label_gap, y + Font.note.size, upright.label, :note, :end)
  }
}
