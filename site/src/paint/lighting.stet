// Shows each room's brightness.
import browser
import ../rules/light
import ../rules/tower { Room }
import ./brush { Pen, at }

// The gloom stops short of black, so that ink can still be seen against it.
const deepest_gloom = 0.78

const beam_length = 150.0

pub fn paint_rooms(pen: Pen, brightness: [Int]) {
  // Each room is painted once, with its own brightness.
  claim paint_room.calls.size == tower.rooms.size
  claim before paint_room(_, room, level) {
    identical(room, tower.rooms[paint_room.calls.size])
      and level == brightness[paint_room.calls.size]
  }

  for number, room in tower.rooms { paint_room(pen, room, brightness[number]) }
}

fn paint_room(pen: Pen, room: Room, brightness: Int) {
  is_lit = brightness == light.fully_lit
  if is_lit {
    pen.fill_style = brush.glow(pen, lamp_x(room), room.area.top + 13.0, 66.0, 0.8)
  } else {
    gloom = 1.0 - F64(brightness) / F64(light.fully_lit)
    pen.fill_style = brush.ink_wash(gloom * deepest_gloom)
  }

  brush.cover(pen, room.area)
  paint_ceiling_lamp(pen, room, is_lit)
}

// The lamp hangs clear of the vent.
fn lamp_x(room: Room) -> F64 {
  room.wing.vent_x + match room.wing {
    :west => 24.0
    :middle => -42.0
    :east => -24.0
  }
}

fn paint_ceiling_lamp(pen: Pen, room: Room, is_lit: Bool) {
  (x, y) = (lamp_x(room), room.area.top + 11.0)
  pen.fill_style = if is_lit { brush.amber } else { brush.gray }
  brush.dot(pen, x, y + 1.5, 2.8)
  pen.fill_style = brush.ink
  pen.fill_rect(x - 0.4, room.area.top, 0.8, 8)
  brush.curve(pen, at(x - 6.5, y + 1.0), at(x, y - 7.0), at(x + 7.0, y + 1.5), 3.4)
}

// A lit room shines out of its window.
pub fn paint_beams(pen: Pen, brightness: [Int]) {
  for opening in tower.openings {
    pane = at(opening.area.middle_x(), opening.area.middle_y())
    room = tower.room_at(pane.x, pane.y) else panic("each window belongs to a room")
    if brightness[room] != light.fully_lit { continue }
    far_end = pane + at(opening.facing.x, opening.facing.y) * beam_length
    pen.fill_style = brush.glow(pen, pane.x, pane.y, beam_length, 0.7)
    pen.fill(brush.ribbon([pane, far_end], [32.0, 110.0]))
  }
}

// A spotless tower has a halo, and a beacon on its spire.
pub fn paint_halo(pen: Pen) {
  middle = tower.width / 2.0
  for (y, radius, strength) in [(-20.0, 190.0, 0.6), (-132.0, 40.0, 1.0)] {
    pen.fill_style = brush.glow(pen, middle, y, radius, strength)
    brush.dot(pen, middle, y, radius)
  }
}
