// How bright each room is. It's worked out afresh from the drops, so it can't fall out of step.
import ./darkness { Darkness }
import ./drop { Drop }
import ./tower { room_count }

// Brightness is in millionths, which is fine enough for every single drop to make a difference.
pub const fully_lit = 1_000_000

// A room that has any ink at all has its lamp off, so the last drop makes the biggest difference.
const brightest_unlit = 760_000
const ink_that_halves_light = 36

pub fn brightness(ink: Int) -> Int {
  require 0 <= ink <= darkness.total
  claim 0 < result <= fully_lit
  claim (result == fully_lit) == (ink == 0)

  if ink == 0 { return fully_lit }
  brightest_unlit * ink_that_halves_light / (ink_that_halves_light + ink)
}

pub proof fn less_ink_is_brighter(less: Int, more: Int) {
  require 0 <= less < more <= darkness.total
  claim brightness(less) > brightness(more)
}

pub spec fn is_in(drop: Drop, room: Int) -> Bool { tower.room_at(drop.x, drop.y) == some(room) }

// Every form of ink counts, even what's on someone's shoes.
pub fn ink_by_room(drops: [Drop]) -> List<Int> {
  claim result.size == room_count
  claim every room in 0..room_count { result[room] == drops.count(drop => is_in(drop, room)) }

  var counts = List.filled(room_count, 0)
  for drop in drops {
    if tower.room_at(drop.x, drop.y) is some(room) { counts[room] += 1 }
  }

  counts
}

pub fn by_room(dark: Darkness) -> List<Int> {
  claim result.size == room_count
  claim every room in 0..room_count {
    result[room] == brightness(dark.drops.count(drop => is_in(drop, room)))
  }

  // No room shines with ink in it, and no clean room is left dark.
  claim every room in 0..room_count {
    (result[room] == fully_lit) == (every drop in dark.drops { not is_in(drop, room) })
  }

  ink_by_room(dark.drops).map(brightness)
}
