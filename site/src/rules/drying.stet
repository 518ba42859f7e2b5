// Ink that's left in the air dries into a stain, which stays put until it's scrubbed or wetted.
import ./dice { Dice }
import ./drop { Drop }
import ./tower

// Only these few drops can soak into the wallpaper, or a still pool's whole surface would.
const share_that_marks_walls = 0.06

pub fn advance(edit drop: Drop, edit dice: Dice) {
  if drop.is_buried or drop.thinness > 0.1 or tower.is_over_shaft(drop.x, drop.y) { return }
  likelihood = match drop.tile_below() {
    :wall | :grille if drop.vx.abs() < 0.3 => 1.0 / 2400.0
    :air if drop.quirk < share_that_marks_walls => 1.0 / 150.0
    else => return
  }

  if dice.chance(likelihood) { drop.become(:dried) }
}
