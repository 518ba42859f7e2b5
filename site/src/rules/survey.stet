// Where the work is. The drops are sorted by floor once a tick, so that each person only has to
// look through their own floor's.
import ./drop { Drop }
import ./tower { Floor }

// `top_of_burnt_ink` is the highest floor on which a mop could get at ink that has ever burned,
// whatever form it has now. That leaves out soot, which is still in the air.
pub type Survey {
  by_floor: List<List<Int>>,
  carried: List<Int>,
  pub readonly top_of_burnt_ink: Floor?,
}

pub fn Survey.new(drops: [Drop]) -> Survey {
  var by_floor = List.filled(tower.floor_count, List<Int>()), carried = List<Int>()
  var top_of_burnt_ink: Floor? = none
  for index, drop in drops {
    if can_be_mopped(drop) {
      floor = tower.floor_at(drop.y)
      by_floor[floor].push(index)
      if drop.burn != :unburned { top_of_burnt_ink = max(floor, top_of_burnt_ink else floor) }
    }

    if drop.form is :on_shoes | :on_clothes { carried.push(index) }
  }

  Survey { by_floor, carried, top_of_burnt_ink }
}

fn can_be_mopped(drop: Drop) -> Bool {
  drop.form is :wet | :tacky | :glued | :dried and not tower.is_over_shaft(drop.x, drop.y)
}

// The indexes of the drops on this floor that a mop could get at.
pub fn Survey.on(self, floor: Floor) -> [Int] { @by_floor[floor] }

pub fn Survey.carried_by(self, wearer: Int, drops: [Drop]) -> List<Int> {
  @carried.filter(index => drops[index].wearer == wearer)
}
