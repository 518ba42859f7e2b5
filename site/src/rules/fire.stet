// Dried ink smolders into soot, drop for drop.
import ./dice { Dice }
import ./drop { Drop }
import ./tower { Floor }

const heat_reach = 52.0
const spark_reach = 24.0
const ticks_to_spread = 50
pub const ticks_to_burn = 130

// A hot bulb dries the wet ink that lies around it, and sets light to what's dry. It warms all of
// its floor's stains, so that even a crust of old soot burns from end to end.
pub fn heat(edit drops: [Drop], floor: Floor, x: F64, y: F64, edit dice: Dice) {
  for index in 0..drops.size {
    if not drops[index].is_on(floor) { continue }
    edit drop = drops[index]
    if can_burn(drop) { drop.warm() }
    if not is_heated(drop, x, y) or not dice.chance(0.03) { continue }
    if can_burn(drop) { drop.become(:smoldering) }
    if drop.form == :wet and not drop.is_buried and drop.tile_below() != :air {
      drop.become(:dried)
    }
  }
}

// A bulb's heat rises all the way to the ceiling, where soot settles.
fn is_heated(drop: Drop, x: F64, y: F64) -> Bool { drop.is_within(heat_reach, x, min(y, drop.y)) }

pub fn smolder(edit drops: [Drop]) {
  // Fire never spreads through a floor. One that has no ember is left just as it was.
  claim every index, was in old drops {
    identical(drops[index], was)
      or (any ember in old drops {
        ember.form == :smoldering and tower.floor_at(ember.y) == tower.floor_at(was.y)
      })
  }

  claim every index, was in old drops { drops[index].is_not_relit(was) }

  for index in 0..drops.size {
    if drops[index].form != :smoldering { continue }
    (x, y, age) = (drops[index].x, drops[index].y, drops[index].age)
    if age == ticks_to_spread { throw_sparks(edit drops, x, y) }
    if age >= ticks_to_burn { drops[index].become(:soot) }
  }
}

fn throw_sparks(edit drops: [Drop], x: F64, y: F64) {
  floor = tower.floor_at(y)
  for edit drop in drops {
    if can_burn(drop) and drop.burn != :spent and drop.is_near_on(floor, spark_reach, x, y) {
      drop.become(:smoldering)
    }
  }
}

fn can_burn(drop: Drop) -> Bool { drop.form is :dried | :glued }
