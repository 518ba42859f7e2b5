// Runs drops together into smooth blots. Each drop adds a soft bump to a grid of depths, and
// marching squares traces the shores at some level.
import ../rules/tower
import ./brush { Point, at }

const spacing = 4.0

// The grid reaches past the walls, for the ink that gushes from a window.
const margin = 80.0
const columns = ((tower.width + 2.0 * margin) / spacing).to_int_clamped()
const rows = ((tower.height + 2.0 * margin) / spacing).to_int_clamped()

// The points round the grid's edge stay dry, so every shore is a closed loop.
pub type Blots { depths: List<F64> }

pub fn Blots.new() -> Blots { Blots { depths: List.filled(columns * rows, 0.0) } }

pub fn Blots.add(edit self, x: F64, y: F64, radius: F64, depth: F64) {
  (across, down, reach) = ((x + margin) / spacing, (y + margin) / spacing, radius / spacing)
  first_column = (across - reach + 1.0).to_int_clamped(1, columns - 1)
  end_column = (across + reach + 1.0).to_int_clamped(1, columns - 1)
  first_row = (down - reach + 1.0).to_int_clamped(1, rows - 1)
  end_row = (down + reach + 1.0).to_int_clamped(1, rows - 1)
  falloff = 1.0 / (reach * reach)
  for row in first_row..end_row {
    for column in first_column..end_column {
      (dx, dy) = (F64(column) - across, F64(row) - down)
      nearness = 1.0 - (dx * dx + dy * dy) * falloff
      if nearness > 0.0 {
        @depths[row * columns + column] += depth * nearness * nearness
      }
    }
  }
}

// Each shore keeps the ink on its right, so a hole's runs the other way round from a blot's.
pub fn Blots.shores(self, level: F64) -> List<List<Point>> {
  var shores = List<List<Point>>(), traced = Set<Int>()
  for index in 1..@depths.size {
    if @depths[index] > level and @depths[index - 1] <= level and not traced.has(index) {
      shores.push(@follow_shore(index, level, edit traced))
    }
  }

  shores
}

// Walks with one foot on a wet point and the other on a dry one beside it, until it's back where it
// began. `traced` collects the wet points that it has passed on their west side.
fn Blots.follow_shore(self, start: Int, level: F64, edit traced: Set<Int>) -> List<Point> {
  var shore = List<Point>(), wet = start, dry = start - 1
  loop {
    share = (@depths[wet] - level) / (@depths[wet] - @depths[dry])
    shore.push(position(wet) * (1.0 - share) + position(dry) * share)
    if dry == wet - 1 { traced.add(wet) }

    ahead = quarter_turn(dry - wet)
    if @depths[dry + ahead] > level {
      wet = dry + ahead
    } else if @depths[wet + ahead] > level {
      (wet, dry) = (wet + ahead, dry + ahead)
    } else {
      dry = wet + ahead
    }

    if wet == start and dry == start - 1 { return shore }
  }
}

// Turns a step between neighboring points clockwise.
fn quarter_turn(step: Int) -> Int {
  if step.abs() == 1 { step * columns } else { -step / columns }
}

fn position(index: Int) -> Point {
  at(F64(index % columns) * spacing - margin, F64(index / columns) * spacing - margin)
}
