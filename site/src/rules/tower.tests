import ./windows

expect floor_y(0) == 720.0 and floor_y(top_floor) == 80.0

test "someone who stands on a floor is on that floor" {
  floor = each(0..floor_count)
  expect floor_at(floor_y(floor)) == floor
  expect floor_at(interior(floor).top) == floor
}

test "every corner of a room belongs to that room" {
  number = each(0..room_count)
  area = rooms[number].area.grown(-0.5)
  (x, y) = (each(area.left, area.right), each(area.top, area.bottom))
  expect room_at(x, y) == number
  expect tile_at(x, y) == :air
}

// A room's ink includes what's in the grille over it, so its area is taken up through the slab.
test "each point that ink can reach is counted in the room that's painted there" {
  for row in 0..rows {
    for column in 0..columns {
      for offset in [0.01, 7.99] {
        (x, y) = (F64(column) * 8.0 + offset, F64(row) * 8.0 + offset)
        if tile_at(x, y) is not :air | :grille { continue }
        expect room_at(x, y)
          == rooms.find_where(room => Area { ..room.area, top: room.area.top - 8.0 }.has(x, y))
      }
    }
  }
}

test "the stairwell and the lift shaft aren't rooms" {
  expect room_at(170.0, 300.0) is none
  expect room_at(shaft_middle, 300.0) is none
}

test "the stairs, the shaft and the vents pierce every floor but the lobby's" {
  floor = each(0..floor_count)
  y = floor_y(floor) + 4.0
  hole = if floor == 0 { Tile.wall } else { Tile.air }
  expect tile_at(196.0, y) == hole and tile_at(shaft_middle, y) == hole
  expect Wing.all.all(wing => (tile_at(wing.vent_x, y) == :grille) == (floor > 0))
  expect tile_at(250.0, y) == :wall
}

test "each window is a pane between a room and the outdoors" {
  number = each(0..window_count)
  Opening { area, facing } = openings[number]
  (x, y) = (area.middle_x(), area.middle_y())
  expect nearest_window(x, y) == number and tile_at(x, y) == :pane
  expect tile_at(x - facing.x * tile_size, y - facing.y * tile_size) == :air
  expect tile_at(x + facing.x * tile_size, y + facing.y * tile_size) == :wall
}

test "the hatch over the top flight is roof, and none of the 20 windows" {
  x = each(185.0, 196.0, 207.0)
  expect tile_at(x, 4.0) == :wall and windows.pressed_at(x, 4.0) is none and openings.size == 20
}

test "a floor's rooms and windows are found by their numbers" {
  floor = each(floors)
  for wing in Wing.all {
    room = rooms[room_number(floor, wing)]
    expect room.floor == floor and room.wing == wing
  }

  for (number, facing) in [(west_window(floor), Facing.west), (east_window(floor), Facing.east)] {
    expect openings[number].facing == facing and floor_at(openings[number].area.top) == floor
    expect floor_of_window(number) == floor
  }
}

test "ink meets five steps of each flight, and nothing under them" {
  boards = floor_y(each(floors))
  var met = List<(F64, F64)>()
  for column in 0..columns {
    for up in 0..rows_per_floor {
      (x, rise) = (tile_middle(column), tile_middle(up))
      if tile_at(x, boards - rise) == :step { met.push((x, rise)) }
    }
  }

  expect met == [(172.0, 28.0), (180.0, 36.0), (188.0, 44.0), (196.0, 52.0), (204.0, 60.0)]
}
