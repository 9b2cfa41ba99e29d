// Fits a chain's layout to the width that it has, in pixels. Layers run across, and at the edge
// they turn and run back along a new row.
//
// A name is under its person's circle. So a line leaves sideways, and only bends once it's clear of
// the name.
import ./chain_layout { Layout, Spot }

pub const name_width = 92.0
pub const ticket_width = 68.0

const line_width = 2.25
const lane_height = 92.0
const near_step = 80.0  // between two layers that one straight line joins
const far_step = 120.0  // between any others, which leaves room for lines to bend
const margin = 64.0     // for half of a name, and a short line that turns beyond it

pub data Point { x: F64, y: F64 }

// Where a layer is.
data Column { x: F64, row: Int }

// `left` is the room that's left of the first column.
pub type Frame {
  columns: List<Column>,
  row_middles: List<F64>,
  left: F64,
  pub readonly size: Point,
}

pub fn Frame.new(layout: Layout, room: Int) -> Frame {
  var lanes = List.filled(layout.layers, 0)
  for spot in layout.people + layout.meetings { lanes[spot.layer] += 1 }
  steps = List.filled_by(layout.layers - 1, i => {
    if lanes[i] == 1 and lanes[i + 1] == 1 { near_step } else { far_step }
  })

  // A chain is shrunk instead if it nearly fits, or if it's taller than it's long.
  length = steps.sum()
  turns = length + 2.0 * margin > 1.3 * F64(room) and layout.layers > layout.lanes
  columns =
    columns_for(steps, if turns { max(F64(room) - 2.0 * margin, 2.0 * far_step) } else { length })

  var row_middles = List<F64>(), height = 0.0
  for layer, column in columns {
    if column.row < row_middles.size { continue }
    row = columns[layer..].count(it => it.row == column.row)
    row_height = lane_height * F64(lanes[layer..layer + row].max() else never)
    row_middles.push(height + row_height / 2.0)
    height += row_height
  }

  // A turn between layers of several lanes swings out past the margin.
  var least = -margin, most = (columns.map(it => it.x).max() else never) + margin
  for layer in 1..columns.size {
    (above, below) = (columns[layer - 1], columns[layer])
    if above.row == below.row { continue }
    spread = lane_height * F64(lanes[layer - 1] + lanes[layer] - 2) / 2.0
    longest = row_middles[below.row] - row_middles[above.row] + spread
    edge =
      above.x + direction_of(above.row) * (name_width / 2.0 + 0.75 * swing(longest) + line_width)
    (least, most) = (min(least, edge), max(most, edge))
  }

  Frame { columns, row_middles, left: -least, size: Point { x: most - least, y: height } }
}

// How far out a turning line's handles are. It reaches three quarters of that. Longer lines swing
// wider, so that the eye can follow each one.
fn swing(drop: F64) -> F64 { 5.0 + drop / 6.0 }

// A layer that would go past either end of `span` starts a new row, right under the one before.
fn columns_for(steps: [F64], span: F64) -> List<Column> {
  var last = Column { x: 0.0, row: 0 }
  var columns: List<Column> = [last]
  for step in steps {
    x = last.x + step * direction_of(last.row)
    last = if 0.0 <= x <= span {
      Column { ..last, x }
    } else {
      Column { ..last, row: last.row + 1 }
    }

    columns.push(last)
  }

  columns
}

fn direction_of(row: Int) -> F64 {
  if row % 2 == 0 { 1.0 } else { -1.0 }
}

// Lanes are upside down in a row that runs back, so that lines don't cross as they turn.
pub fn Frame.at(self, spot: Spot) -> Point {
  column = @columns[spot.layer]
  down = lane_height * spot.lane * direction_of(column.row)

  // Circles sit above the middle of their lanes, to leave room for the names under them.
  Point { x: @left + column.x, y: @row_middles[column.row] - 16.0 + down }
}

// A line that's level from each end as far as its `bend`, and between those is a cubic curve whose
// two handles are at `pull`.
pub data Route { from: Point, from_bend: F64, pull: F64, to_bend: F64, to: Point }

pub fn Frame.route(self, person: Spot, meeting: Spot) -> Route {
  (from, to) = (@at(person), @at(meeting))
  (from_row, to_row) = (@columns[person.layer].row, @columns[meeting.layer].row)
  if from_row != to_row {
    outward = direction_of(min(from_row, to_row))
    bend = from.x + outward * name_width / 2.0
    pull = bend + outward * swing((to.y - from.y).abs())
    return Route { from, from_bend: bend, pull, to_bend: bend, to }
  }

  onward = if to.x > from.x { 1.0 } else { -1.0 }
  (from_bend, to_bend) = (from.x + onward * name_width / 2.0, to.x - onward * ticket_width / 2.0)
  Route { from, from_bend, pull: (from_bend + to_bend) / 2.0, to_bend, to }
}
