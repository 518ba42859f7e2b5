// The lift, which nobody has ever managed to catch. Whatever falls down the shaft glances off its
// roof, into the floor that it happens to be passing.
import ./dice { Dice }
import ./drop { Drop }
import ./person { Person }
import ./tower { Floor }

pub const car_height = 50.0
const speed = 0.8
const ticks_at_a_stop = 300

// `y` is the height of the car's floor.
pub data Lift { y: F64, bound_for: Floor, waited: Int = 0 }

pub fn Lift.new(floor: Floor) -> Lift { Lift { y: tower.floor_y(floor), bound_for: floor } }

pub fn Lift.advance(edit self, edit dice: Dice) {
  remaining = tower.floor_y(@bound_for) - @y
  @y += remaining.clamp(-speed, speed)
  if remaining.abs() < speed { @waited += 1 }
  if @waited >= ticks_at_a_stop {
    @waited = 0
    @bound_for = tower.floor_at(dice.between(0.0, tower.height))
  }
}

fn Lift.is_on_roof(self, x: F64, y: F64) -> Bool {
  tower.is_in_shaft(x) and -9.0 < y - (@y - car_height) < 3.0
}

pub fn Lift.deflect(self, edit drop: Drop) {
  if drop.vy > 0.0 and @is_on_roof(drop.x, drop.y) {
    drop.vx = (1.2 + 1.6 * drop.quirk).copysign(drop.x - tower.shaft_middle)
    drop.vy *= -0.2
  }
}

pub fn Lift.bounce(self, edit person: Person) {
  if person.activity == :tumbling and person.vy > 3.5 and @is_on_roof(person.x, person.y) {
    person.vx = 2.4.copysign(person.x - tower.shaft_middle)
    person.vy = -1.8
  }
}
