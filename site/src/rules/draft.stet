// Foam and soot rise, and the draft draws them along each ceiling and up the vents.
import ./dice { Dice }
import ./drop { Drop }
import ./flow
import ./tower { Wing }
import ./windows { Windows }

// An open window steals them from the vent from this far away.
const window_pull = 52.0

// The vent that serves this point. The top floor has none, and its air goes to the skylights.
fn outlet_x(drop: Drop) -> F64 {
  if tower.floor_at(drop.y) == tower.top_floor {
    return if drop.x < tower.width / 2.0 { Wing.west.vent_x } else { Wing.east.vent_x }
  }

  if drop.x < tower.stairs_left { return Wing.west.vent_x }
  if drop.x < tower.shaft_right { Wing.middle.vent_x } else { Wing.east.vent_x }
}

fn drift(edit drop: Drop, windows: Windows, turbulence: F64, edit dice: Dice) {
  pull = ((outlet_x(drop) - drop.x) * 0.004).clamp(-0.025, 0.025)
  drop.push(pull + dice.wobble(turbulence), -0.022 - 0.012 * drop.quirk)
  drop.push(-drop.vx * 0.05, -drop.vy * 0.05)
  flow.draw_to_window(edit drop, windows, window_pull, 0.08)
  drop.glide()
}

// A bubble lasts from 8 to 24 seconds, and then rains its ink on whatever it has reached.
pub fn float_foam(edit drop: Drop, windows: Windows, edit dice: Dice) {
  drift(edit drop, windows, 0.05, edit dice)
  if drop.seconds() > 8.0 + 16.0 * drop.quirk { drop.become(:wet) }
}

// Soot settles as a stain, but not in the lift shaft or a grille, where no mop could reach it.
pub fn float_soot(edit drop: Drop, windows: Windows, edit dice: Dice) {
  drift(edit drop, windows, 0.22, edit dice)
  can_settle = tower.tile_at(drop.x, drop.y) == :air and not tower.is_in_shaft(drop.x)
  if can_settle and drop.seconds() > 10.0 + 16.0 * drop.quirk { drop.become(:dried) }
}
