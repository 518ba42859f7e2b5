// The kinds of thing that a shift can ask for.
import ./darkness { Darkness }
import ./light
import ./tower { room_number }

// A goal has to be kept up for `seconds_to_hold`.
pub table Goal       | seconds_to_hold: Int | line: Str {
  spotless           | 0                    | "Get the tower spotless."
  marked_rooms_unlit | 10                   | "Keep just the three marked rooms unlit for ten seconds running."
}

// Each is along the floor from a cleaner, which leaves just time to wax its ink down.
const marked_rooms = [room_number(1, :west), room_number(3, :east), room_number(5, :middle)]

pub fn Goal.marks(self, room: Int) -> Bool {
  self == :marked_rooms_unlit and marked_rooms.has(room)
}

// Whether the tower is as the goal wants it at this moment.
pub fn Goal.is_met_by(self, dark: Darkness) -> Bool {
  match self {
    :spotless => dark.drops.is_empty()
    :marked_rooms_unlit => {
      for room, level in light.by_room(dark) {
        if @marks(room) == (level == light.fully_lit) { return false }
      }

      true
    }
  }
}

// How many of the `marked` rooms are unlit, and how many of the `others` are lit.
pub data Rooms { marked: Int = 0, marked_unlit: Int = 0, others: Int = 0, others_lit: Int = 0 }

pub fn Goal.count_rooms(self, brightness: [Int]) -> Rooms {
  var rooms = Rooms {}
  for room, level in brightness {
    if @marks(room) {
      rooms.marked += 1
      if level != light.fully_lit { rooms.marked_unlit += 1 }
    } else {
      rooms.others += 1
      if level == light.fully_lit { rooms.others_lit += 1 }
    }
  }

  rooms
}
