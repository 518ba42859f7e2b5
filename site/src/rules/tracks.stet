// Ink that people carry about. It's picked up in a deep puddle, and printed on the next clean
// floor.
import ./drop { Drop }
import ./person { Person }

const drops_on_a_pair_of_shoes = 4
const ticks_between_steps = 24

// `nearby` and `carried` hold indexes of drops, and `wearer` is the person's number.
pub fn tread(person: Person, wearer: Int, edit drops: [Drop], nearby: [Int], carried: [Int]) {
  if person.activity != :walking or person.ticks % ticks_between_steps != 1 { return }

  on_shoes = carried.filter(index => drops[index].form == :on_shoes)
  if nearby.first_where(index => person.is_standing_in(drops[index])) is some(underfoot) {
    if drops[underfoot].is_buried and on_shoes.size < drops_on_a_pair_of_shoes {
      drops[underfoot].become(:on_shoes)
      drops[underfoot].wearer = wearer
    }
  } else if on_shoes.first() is some(print) {
    drops[print].become(:dried)
  }
}

pub fn follow(edit drop: Drop, wearer: Person) {
  // Someone who has nowhere left to walk would otherwise keep their room dark for good.
  if wearer.activity == :admiring { return drop.become(:dried) }
  wearer.carry(edit drop, wearer.x - wearer.facing * 4.0, wearer.y - 3.0)
}
