// Floor wax glues ink to everything: floors, ceilings, wallpaper and people.
import ./drop { Drop }
import ./person { Person }

const seconds_to_set = 0.9
const drops_on_one_person = 14

pub fn thicken(edit drop: Drop) {
  drop.push(-drop.vx * 0.15, -drop.vy * 0.15)
  if drop.seconds() > seconds_to_set { drop.become(:glued) }
}

// Wax lets go by itself in the end, so it can't leave ink where no mop reaches.
pub fn wear_off(edit drop: Drop) {
  drop.stop()
  if drop.seconds() > 30.0 + 14.0 * drop.quirk { drop.become(:wet) }
}

// `nearby` and `carried` hold indexes of drops, and `wearer` is the person's number.
pub fn stick_to(
  edit person: Person,
  wearer: Int,
  edit drops: [Drop],
  nearby: [Int],
  carried: [Int],
) {
  if carried.size >= drops_on_one_person { return }
  touched = nearby.first_where(index => {
    drops[index].form is :tacky | :glued and drops[index].is_within(15.0, person.x, person.y - 14.0)
  }) else return

  // The wax is no fresher for having been picked up.
  age = drops[touched].age
  drops[touched].become(:on_clothes)
  drops[touched].age = age
  drops[touched].wearer = wearer
  if person.activity.can_trip { person.begin(:stuck) }
}

// Each drop has its own place on its wearer, between the ankles and the hat.
pub fn cling(edit drop: Drop, wearer: Person) {
  wear_off(edit drop)
  if drop.form != :on_clothes { return }

  height = 4.0 + 32.0 * drop.quirk
  side = (drop.quirk * 97.0).floor_mod(1.0) * 12.0 - 6.0
  if wearer.activity == :sprawled {
    wearer.carry(edit drop, wearer.x + wearer.facing * (15.0 - height), wearer.y - 7.0 + side / 2.0)
  } else {
    wearer.carry(edit drop, wearer.x + wearer.facing * side, wearer.y - height)
  }
}
