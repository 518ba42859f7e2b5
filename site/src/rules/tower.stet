// The plan of the tower, which never changes. Lengths are in the picture's units, measured right
// from the lobby's west wall and down from the roof. Floor 0 is the lobby.

pub const tile_size = 8.0
pub const floor_count = 9
pub const top_floor = floor_count - 1
pub const columns = 64
const rows_per_floor = 10
pub const rows = floor_count * rows_per_floor + 1

pub const width: F64 = F64(columns) * tile_size
pub const height: F64 = F64(rows) * tile_size
pub const floor_height: F64 = F64(rows_per_floor) * tile_size

// From west to east, each floor has a room, the stairwell, a room, the lift shaft and a room.
pub const stairs_left = 136.0
pub const stair_hole_left = 184.0
pub const stairs_right = 208.0
pub const shaft_left = 336.0
pub const shaft_right = 376.0
pub const shaft_middle: F64 = (shaft_left + shaft_right) / 2.0

// Each floor has a window at both ends, and the roof has two skylights.
pub const window_count = floor_count * 2 + 2
pub const room_count = floor_count * 3

pub type Floor = Int where 0 <= it < floor_count

pub const floors: List<Floor> = List.filled_by(floor_count, floor => floor)

// A vent runs up through all the rooms of a wing.
pub table Wing | vent_x: F64 {
  west         | 80.0
  middle       | 312.0
  east         | 432.0
}

pub data Area { left: F64, top: F64, right: F64, bottom: F64 }

pub fn Area.has(self, x: F64, y: F64) -> Bool { @left <= x < @right and @top <= y < @bottom }
pub fn Area.width(self) -> F64 { @right - @left }
pub fn Area.height(self) -> F64 { @bottom - @top }
pub fn Area.middle_x(self) -> F64 { (@left + @right) / 2.0 }
pub fn Area.middle_y(self) -> F64 { (@top + @bottom) / 2.0 }

pub fn Area.grown(self, margin: F64) -> Area {
  Area {
    left: @left - margin,
    top: @top - margin,
    right: @right + margin,
    bottom: @bottom + margin,
  }
}

// The height of the boards that people walk on.
pub fn floor_y(floor: Floor) -> F64 { F64(floor_count - floor) * floor_height }

// The floor that a height belongs to, or the nearest one.
pub fn floor_at(y: F64) -> Floor {
  (F64(floor_count) - y / floor_height).floor().to_int_clamped(0, top_floor)
}

// The space between a floor's outer walls. The tower steps in twice on its way up.
pub fn interior(floor: Floor) -> Area {
  setback = if floor >= 7 { 48.0 } else if floor >= 4 { 24.0 } else { 0.0 }
  left = setback + tile_size
  bottom = floor_y(floor)
  Area { left, top: bottom - floor_height + tile_size, right: width - left, bottom }
}

pub fn is_in_shaft(x: F64) -> Bool { shaft_left <= x < shaft_right }

// The lobby's floor runs right across the bottom of the shaft.
pub fn is_over_shaft(x: F64, y: F64) -> Bool { is_in_shaft(x) and floor_at(y) > 0 }

pub data Room { floor: Floor, wing: Wing, area: Area }

// The rooms are numbered from west to east, and then upward.
pub const rooms: List<Room> = List.filled_by(room_count, n => plan_room(n / 3, Wing.all[n % 3]))

pub fn room_number(floor: Floor, wing: Wing) -> Int { floor * 3 + Int(wing) }

fn plan_room(floor: Floor, wing: Wing) -> Room {
  whole = interior(floor)
  area = match wing {
    :west => Area { ..whole, right: stairs_left }
    :middle => Area { ..whole, left: stairs_right, right: shaft_left }
    :east => Area { ..whole, left: shaft_right }
  }

  Room { floor, wing, area }
}

// The number of the room that a point in the tower belongs to. The stairwell and the lift shaft
// aren't rooms.
pub fn room_at(x: F64, y: F64) -> Int? {
  claim if result is some(room) { 0 <= room < room_count }

  floor = floor_at(y)
  if x < stairs_left { return room_number(floor, :west) }
  if stairs_right <= x < shaft_left { return room_number(floor, :middle) }
  if x >= shaft_right { return room_number(floor, :east) }
  none
}

// The columns give the direction that leads outdoors.
pub table Facing | x: F64 | y: F64 {
  west           | -1.0   | 0.0
  east           | 1.0    | 0.0
  up             | 0.0    | -1.0
}

pub data Opening { area: Area, facing: Facing }

// The windows are numbered as the rooms are, and the skylights come last.
pub const openings: List<Opening> = plan_openings()

pub fn west_window(floor: Floor) -> Int { floor * 2 }
pub fn east_window(floor: Floor) -> Int { floor * 2 + 1 }

// The skylights count as one above the top floor. A later window is never lower than an earlier
// one.
pub fn floor_of_window(window: Int) -> Int { window / 2 }

fn plan_openings() -> List<Opening> {
  var planned = List<Opening>()
  for floor in 0..floor_count {
    inside = interior(floor)
    (top, bottom) = (inside.bottom - 6.0 * tile_size, inside.bottom - 2.0 * tile_size)
    west = Area { left: inside.left - tile_size, top, right: inside.left, bottom }
    east = Area { left: inside.right, top, right: inside.right + tile_size, bottom }
    planned.push(Opening { area: west, facing: :west })
    planned.push(Opening { area: east, facing: :east })
  }

  for x in [Wing.west.vent_x, Wing.east.vent_x] {
    area = Area {
      left: x - 2.0 * tile_size,
      top: 0.0,
      right: x + 2.0 * tile_size,
      bottom: tile_size,
    }

    planned.push(Opening { area, facing: :up })
  }

  planned
}

// Each floor has a flight that climbs to the east, a tile across and a tile up at a time. It begins
// with open treads, so that ink can be pushed along beneath it, and ink meets only the solid steps.
const open_tread_count = 3
const solid_step_count = 5

fn flight(floor: Floor) -> List<Area> {
  List.filled_by(open_tread_count + solid_step_count, index => {
    offset = F64(index + 1) * tile_size
    (left, top) = (stairs_left + offset, floor_y(floor) - offset)
    Area { left, top, right: left + tile_size, bottom: top + tile_size }
  })
}

pub fn open_treads(floor: Floor) -> List<Area> { flight(floor)[..open_tread_count] }
pub fn solid_steps(floor: Floor) -> List<Area> { flight(floor)[open_tread_count..] }

// A grille is where a vent passes through a floor. All that's outside the tower counts as wall.
pub type Tile = air | wall | step | grille | pane

const tiles: List<Tile> = List.filled_by(columns * rows, n => plan_tile(n % columns, n / columns))

pub fn tile_middle(index: Int) -> F64 { (F64(index) + 0.5) * tile_size }

fn plan_tile(column: Int, row: Int) -> Tile {
  (x, y) = (tile_middle(column), tile_middle(row))
  if openings.any(opening => opening.area.has(x, y)) { return :pane }

  floor = floor_at(y)
  if solid_steps(floor).any(step => step.has(x, y)) { return :step }
  if interior(floor).has(x, y) { return :air }

  if row % rows_per_floor != 0 or row == 0 or row == rows - 1 { return :wall }
  if stair_hole_left <= x < stairs_right or is_in_shaft(x) { return :air }
  if Wing.all.any(wing => (wing.vent_x - x).abs() < tile_size) { :grille } else { :wall }
}

pub fn tile_at(x: F64, y: F64) -> Tile {
  if not (0.0 <= x < width and 0.0 <= y < height) { return :wall }
  column = (x / tile_size).to_int_clamped(0, columns - 1)
  row = (y / tile_size).to_int_clamped(0, rows - 1)
  tiles[row * columns + column]
}

// The only window that something at this point could be near enough to leave by.
pub fn nearest_window(x: F64, y: F64) -> Int {
  claim 0 <= result < window_count

  pair = if y < 3.0 * tile_size { floor_count } else { floor_at(y) }
  pair * 2 + (if x < width / 2.0 { 0 } else { 1 })
}
