// All the darkness there is. Only this file can add a drop to the tower or take one out. Other
// code is lent the drops as a slice, which it can change but can't lengthen or shorten.
import ./dice { Dice }
import ./drop { Drop }
import ./sky { Sky, Wisp }
import ./tower
import ./windows { Windows }

// That's one drop for each tile of air in the tower.
pub const total = 4663

pub type Darkness { pub readonly drops: List<Drop>, pub readonly sky: Sky }
  // The total amount of darkness never changes.
  claim @drops.size + @sky.darkness() == total

// Whatever isn't among these drops is already in the sky.
pub fn Darkness.new(take drops: List<Drop>) -> Darkness {
  require drops.size <= total

  Darkness { sky: Sky(total - drops.size), drops }
}

pub fn Darkness.brim_full(edit dice: Dice) -> Darkness { Darkness(drop_for_each_tile(edit dice)) }

pub fn drop_for_each_tile(edit dice: Dice) -> List<Drop> {
  var drops = List<Drop>()
  for row in 0..tower.rows {
    for column in 0..tower.columns {
      x = tower.tile_middle(column) + dice.wobble(0.8)
      y = tower.tile_middle(row) + dice.wobble(0.8)
      if tower.tile_at(x, y) == :air and Drop.at(x, y, quirk: dice.roll()) is some(drop) {
        drops.push(drop)
      }
    }
  }

  drops
}

pub fn Darkness.stir(edit self, change: fn(edit [Drop])) {
  claim identical(@sky, old @sky)

  change(edit @drops)
}

// A drop can't go out unless it's loose and the window that it's at is open.
pub spec fn may_leave(drop: Drop, windows: Windows) -> Bool {
  drop.form is :wet | :tacky | :foam | :soot and windows.is_open_at(drop.x, drop.y)
}

// Moves the sky on by a tick, and sends it each drop that has reached an open window.
pub fn Darkness.spill(edit self, windows: Windows) {
  claim @drops.size <= old @drops.size
  claim if not windows.is_open.has(true) { @drops.size == old @drops.size }

  // Every other drop is still here, just as it was.
  claim is_permutation(
    @drops.filter(drop => not may_leave(drop, windows)),
    (old @drops).filter(drop => not may_leave(drop, windows)),
  )

  @sky.advance()
  for index in reverse 0..@drops.size {
    drop = @drops[index]
    if not (drop.form.is_liquid or drop.form.is_airborne) { continue }
    facing = windows.exit_for(drop) else continue
    @sky.receive(Wisp { x: drop.x, y: drop.y, facing, number: @sky.darkness() })
    _ = @drops.swap_remove(index)
  }
}

// Takes a drop from the sky and puts it at this point, if there's one to take and space for it.
pub fn Darkness.pour_back(edit self, x: F64, y: F64, edit dice: Dice) {
  var drop = Drop.at(x + dice.wobble(6.0), y + dice.wobble(6.0), quirk: dice.roll()) else return
  drop.vy = 2.0
  if @sky.give_back() { @drops.push(drop) }
}
