// Which windows are open, and which never can be.
import ./drop { Drop }
import ./tower { Facing, window_count }

// A drop that comes this near to an open window goes out of it.
const exit_reach = 6.0

pub type Windows { pub readonly is_open: [Bool; window_count], pub readonly only_skylights: Bool }
  // Nothing opens a window that's painted shut.
  claim every window in 0..window_count {
    if @only_skylights and @is_open[window] { tower.openings[window].facing == :up }
  }

// With `only_skylights`, all the others are painted shut.
pub fn Windows.new(only_skylights: Bool = false) -> Windows {
  Windows { is_open: [false; window_count], only_skylights }
}

pub fn Windows.is_painted_shut(self, window: Int) -> Bool {
  @only_skylights and tower.openings[window].facing != :up
}

pub fn Windows.toggle(edit self, window: Int) {
  if not @is_painted_shut(window) { @is_open[window] = not @is_open[window] }
}

pub fn Windows.set_all(edit self, is_open: Bool) {
  claim @only_skylights == old @only_skylights
  claim every window in 0..window_count {
    @is_open[window] == (is_open and not @is_painted_shut(window))
  }

  for window in 0..window_count {
    if @is_open[window] != is_open { @toggle(window) }
  }
}

// Whether there's none left to open.
pub fn Windows.are_all_open(self) -> Bool {
  var opened = self
  opened.set_all(true)
  opened.is_open == @is_open
}

// The skylights count as one above the top floor.
pub fn Windows.lowest_open_floor(self) -> Int? { @is_open.find(true).map(tower.floor_of_window) }

// Whether a point is within 6 units of an open window, which is less than a tile. The figure is
// written out so that the claims don't loosen if `exit_reach` grows.
pub spec fn Windows.is_open_at(self, x: F64, y: F64) -> Bool {
  any window in 0..window_count {
    @is_open[window] and tower.openings[window].area.grown(6.0).has(x, y)
  }
}

// The way out, if the drop is at an open window.
pub fn Windows.exit_for(self, drop: Drop) -> Facing? {
  claim if result is not none { @is_open_at(drop.x, drop.y) }

  nearest = tower.nearest_window(drop.x, drop.y)
  if not @is_open[nearest] { return none }
  opening = tower.openings[nearest]
  if opening.area.grown(exit_reach).has(drop.x, drop.y) { opening.facing } else { none }
}

// The window that a press at this point is meant for. Its target lies mostly outdoors, so that it's
// large enough for a finger and still leaves the room free to pour into.
pub fn pressed_at(x: F64, y: F64) -> Int? {
  tower.openings.find_where(opening => {
    outward = (x - opening.area.middle_x()) * opening.facing.x
      + (y - opening.area.middle_y()) * opening.facing.y
    sideways = (x - opening.area.middle_x()) * opening.facing.y
      + (y - opening.area.middle_y()) * opening.facing.x
    -8.0 <= outward <= 44.0 and sideways.abs() <= 32.0
  })
}

expect pressed_at(4.0, 688.0) == 0 and pressed_at(540.0, 600.0) == 3
expect pressed_at(432.0, -20.0) == 19 and pressed_at(20.0, 688.0) is none
