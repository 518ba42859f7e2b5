// The whole sandbox, and what happens in it at each tick.
import ./darkness { Darkness }
import ./dice { Dice }
import ./windows { Windows }

pub data World { darkness: Darkness, dice: Dice, windows: Windows = Windows() }

pub fn World.new(seed: Int) -> World {
  var dice = Dice(seed)
  World { darkness: Darkness.brim_full(edit dice), dice }
}
