// Where lines run together, they take turns to be on top, so that each one's color is seen and none
// has to move. Making the lower lines wider wouldn't do, since a line can be covered from both
// sides. A line also takes turns with rings that would hide it for long.
import ./canvas { Point }
import ./rings { Rings }

// A short piece of one of the lines, to be drawn again over the rest.
pub data Turn { line: Int, points: List<Point> }

// How far along its line a point is. Lines only go right and up, so this always grows, and it's
// about the same for all the lines that pass one place, whichever way they came.
fn progress(point: Point) -> F64 { point.x - point.y }

// Progress is counted in steps of this many pixels. At a corner, the next turn covers half a line's
// width of the one before, and a single step still has to leave enough to see.
const step_length = 3.0
const most_steps_in_turn = 2

fn step_at(point: Point) -> Int {
  (progress(point) / step_length).floor().to_int() else panic("a point is on the page")
}

// Returns none if the line starts after this much progress, or ends before it.
fn point_at(line: [Point], wanted: F64) -> Point? {
  next = line.partition_point(point => progress(point) <= wanted)
  (from, to) = (try line.get(next - 1), try line.get(next))
  part = (wanted - progress(from)) / (progress(to) - progress(from))
  Point { x: from.x + part * (to.x - from.x), y: from.y + part * (to.y - from.y) }
}

fn middle_of(line: [Point], step: Int) -> Point? { point_at(line, (F64(step) + 0.5) * step_length) }

// The part of a line from one step up to another, which has to reach into those steps.
fn piece_of(line: [Point], from_step: Int, to_step: Int) -> List<Point> {
  (from, to) = (F64(from_step) * step_length, F64(to_step) * step_length)
  var points = List<Point>()
  if point_at(line, from) is some(start) { points.push(start) }
  points.append(line.filter(point => from < progress(point) <= to))
  if point_at(line, to) is some(end) { points.push(end) }
  points.dedup()
  points
}

// Lines that touch, in their own order. `stacked` counts those that are within half a pixel of the
// one before, so that a new stretch starts where lines that were side by side merge.
data Group { lines: List<Int> = [], stacked: Int = 0 }

// The groups of two or more lines in the middle of this step.
fn groups_at(lines: [List<Point>], step: Int, width: F64) -> List<Group> {
  var places = List<(F64, Int)>()
  for at, line in lines {
    if middle_of(line, step) is some(point) { places.push((point.x, at)) }
  }

  var groups = List<Group>(), last_x = F64.min_value()
  for (x, line) in places.sorted_by(place => place.0) {
    if x - last_x >= width { groups.push(Group {}) }
    edit group = groups[groups.size - 1]
    group.lines.push(line)
    if x - last_x < 0.5 { group.stacked += 1 }
    last_x = x
  }

  for edit group in groups { group.lines.sort() }
  groups.filter(group => group.lines.size > 1)
}

// A group stays the same from one step up to another.
data Stretch { lines: List<Int>, from: Int, to: Int }

// The stretches are in the order in which they start.
fn shared_stretches(lines: [List<Point>], width: F64) -> List<Stretch> {
  first = lines.map(line => step_at(line[0])).min() else return []
  last = lines.map(line => step_at(line[line.size - 1])).max() else return []
  var stretches = List<Stretch>(), latest_of_group = Map<Group, Int>()
  for step in first..=last {
    for group in groups_at(lines, step, width) {
      if latest_of_group.get(group) is some(at) and stretches[at].to == step {
        stretches[at].to += 1
      } else {
        latest_of_group[group] = stretches.size
        stretches.push(Stretch { lines: group.lines, from: step, to: step + 1 })
      }
    }
  }

  stretches
}

// From one step up to another, this line is on top of the others in its stretch.
data Slot { line: Int, from: Int, to: Int, stretch: read Stretch }

// Shares out each stretch among its lines. A short stretch has shorter turns. It may still be too
// short for them all, so the line that has waited longest goes next.
fn share_out(stretches: [Stretch], line_count: Int) -> List<Slot> {
  var slots = List<Slot>(), last_turns = List.filled(line_count, Int.min_value())
  for stretch in stretches {
    steps = stretch.to - stretch.from
    count = max(steps.ceil_div(most_steps_in_turn), min(steps, stretch.lines.size))
    for at in 0..count {
      (from, to) = (stretch.from + steps * at / count, stretch.from + steps * (at + 1) / count)
      line = stretch.lines.min_by(line => last_turns[line]) else panic("a stretch has lines")
      last_turns[line] = from
      slots.push(Slot { line, from, to, stretch })
    }
  }

  slots
}

// What has become of a line in one step.
type Sight = seen | under_line | under_ring

// Each line's sight in the steps where it touches other lines.
fn shared_sights(slots: [Slot], line_count: Int) -> List<Map<Int, Sight>> {
  var sights = List.filled(line_count, Map<Int, Sight>())
  for slot in slots {
    for step in slot.from..slot.to {
      for other in slot.stretch.lines { sights[other][step] = :under_line }
      sights[slot.line][step] = :seen
    }
  }

  sights
}

// This is the longest that one of six lines waits for its turn.
const most_steps_unseen = 5 * most_steps_in_turn

// The pieces of a line to draw over the rings, wherever it would be unseen for too long. `shared`
// has its sight in each step where it touches other lines.
fn pieces_over_rings(line: [Point], shared: Map<Int, Sight>, rings: Rings) -> List<List<Point>> {
  var steps = List<(Int, Sight)>()
  for step in step_at(line[0])..=step_at(line[line.size - 1]) {
    middle = middle_of(line, step) else continue
    sight: Sight = shared.get(step) else if rings.cover(middle) { :under_ring } else { :seen }
    steps.push((step, sight))
  }

  var pieces = List<List<Point>>()
  for unseen in steps.split_where(((_, sight)) => sight == :seen) {
    if unseen.size <= most_steps_unseen { continue }
    for run in unseen.chunks_by(((_, sight)) => sight) {
      (start, :under_ring) = run[0] else continue

      // The rings keep every other step. A longer turn could cover all that's seen of one.
      for step in start..start + run.size by 2 { pieces.push(piece_of(line, step, step + 1)) }
    }
  }

  pieces
}

fn turns_over_rings(lines: [List<Point>], slots: [Slot], rings: Rings) -> List<Turn> {
  var turns = List<Turn>()
  for line, shared in shared_sights(slots, lines.size) {
    for points in pieces_over_rings(lines[line], shared, rings) {
      turns.push(Turn { line, points })
    }
  }

  turns
}

// The turns of lines that are all this wide, in the order in which to draw them.
pub fn take_turns(lines: [List<Point>], width: F64, rings: Rings) -> List<Turn> {
  stretches = shared_stretches(lines, width)
  slots = share_out(stretches, lines.size)
  over_lines = slots.map(slot => {
    Turn { line: slot.line, points: piece_of(lines[slot.line], slot.from, slot.to) }
  })

  // Turns over the rings go first, so that they can't cut into a short turn at a corner.
  turns_over_rings(lines, slots, rings) + over_lines
}
