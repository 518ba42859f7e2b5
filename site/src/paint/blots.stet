// Runs drops together into smooth blots. Each drop adds a soft bump to a grid of depths, and
// marching squares traces the shape that's deeper than some level.
import browser
import ../rules/tower

const spacing = 4.0

// The grid reaches past the walls, for the ink that gushes from a window.
const margin = 80.0
const columns = ((tower.width + 2.0 * margin) / spacing).to_int_clamped()
const rows = ((tower.height + 2.0 * margin) / spacing).to_int_clamped()

pub type Blots { depths: List<F64> }

pub fn Blots.new() -> Blots { Blots { depths: List.filled(columns * rows, 0.0) } }

pub fn Blots.add(edit self, x: F64, y: F64, radius: F64, depth: F64) {
  (across, down, reach) = ((x + margin) / spacing, (y + margin) / spacing, radius / spacing)
  first_column = (across - reach + 1.0).to_int_clamped(0, columns)
  end_column = (across + reach + 1.0).to_int_clamped(0, columns)
  first_row = (down - reach + 1.0).to_int_clamped(0, rows)
  end_row = (down + reach + 1.0).to_int_clamped(0, rows)
  falloff = 1.0 / (reach * reach)
  for row in first_row..end_row {
    for column in first_column..end_column {
      (dx, dy) = (F64(column) - across, F64(row) - down)
      nearness = 1.0 - (dx * dx + dy * dy) * falloff
      if nearness > 0.0 {
        @depths[row * columns + column] += depth * nearness * nearness
      }
    }
  }
}

pub fn Blots.deeper_than(self, level: F64) -> Path2D {
  shape = Path2D()
  for row in 0..rows - 1 { @trace_row(shape, row, level) }
  shape
}

fn position(index: F64) -> F64 { index * spacing - margin }

// Squares that are wholly covered are joined into one rectangle, which keeps the shape small.
fn Blots.trace_row(self, shape: Path2D, row: Int, level: F64) {
  var run = 0, left = @covered_corners(0, row, level)
  for column in 0..columns - 1 {
    right = @covered_corners(column + 1, row, level)
    covered = left + right
    left = right
    if covered == 4 and column < columns - 2 {
      run += 1
      continue
    }

    if run > 0 {
      shape.rect(position(F64(column - run)), position(F64(row)), F64(run) * spacing, spacing)
    }

    run = 0
    if covered > 0 { @trace_square(shape, column, row, level) }
  }
}

fn Blots.covered_corners(self, column: Int, row: Int, level: F64) -> Int {
  upper = row * columns + column
  (if @depths[upper] > level { 1 } else { 0 })
    + (if @depths[upper + columns] > level { 1 } else { 0 })
}

const corners = [(0, 0), (1, 0), (1, 1), (0, 1), (0, 0)]

// Goes round a square, and joins its covered corners to the points where its sides cross the level.
fn Blots.trace_square(self, shape: Path2D, column: Int, row: Int, level: F64) {
  var has_begun = false
  for side in 0..4 {
    (from, to) = (corners[side], corners[side + 1])
    here = @depths[(row + from.1) * columns + column + from.0] - level
    next = @depths[(row + to.1) * columns + column + to.0] - level
    (x, y) = (F64(column + from.0), F64(row + from.1))
    if here > 0.0 { join(shape, x, y, edit has_begun) }
    if (here > 0.0) != (next > 0.0) {
      share = here / (here - next)
      join(shape, x + share * F64(to.0 - from.0), y + share * F64(to.1 - from.1), edit has_begun)
    }
  }
}

fn join(shape: Path2D, column: F64, row: F64, edit has_begun: Bool) {
  (x, y) = (position(column), position(row))
  if has_begun { shape.line_to(x, y) } else { shape.move_to(x, y) }
  has_begun = true
}
