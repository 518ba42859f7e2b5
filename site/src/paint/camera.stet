// Fits the tower into a canvas of any shape. The sky fills whatever is left.
import ../rules/tower { Area }

const side_margin = 44.0
const room_for_spire = 142.0
const street_depth = 22.0

// The part of the world that a canvas of this size shows.
pub fn view_for(width: F64, height: F64) -> Area {
  needed_width = tower.width + 2.0 * side_margin
  needed_height = room_for_spire + tower.height + street_depth
  scale = min(width / needed_width, height / needed_height)
  left = (tower.width - width / scale) / 2.0
  bottom = tower.height + street_depth
  Area { left, top: bottom - height / scale, right: tower.width - left, bottom }
}

expect view_for(1000.0, 446.0) == Area { left: -744.0, top: -142.0, right: 1256.0, bottom: 750.0 }
expect view_for(300.0, 500.0) == Area { left: -44.0, top: -250.0, right: 556.0, bottom: 750.0 }
