// The things that the player drops whole.
import ./dice { Dice }
import ./drop { Drop }
import ./fire
import ./person { Person }
import ./tower

// `lasts` is in ticks.
pub table Kind | lasts: Int {
  lamp         | 600
  peel         | 5400
}

// A prop spends its last ticks fading away, and does nothing during them.
pub const fading_ticks = 50
const most_props = 16

pub data Prop { kind: Kind, x: F64, y: F64, vy: F64 = 0.0, ticks_left: Int }

pub fn Prop.is_working(self) -> Bool { @ticks_left > fading_ticks }

// The oldest prop is tidied away if there are too many.
pub fn add(edit props: List<Prop>, kind: Kind, x: F64, y: F64) {
  if props.size >= most_props { _ = props.remove(0) }
  props.push(Prop { kind, x, y, ticks_left: kind.lasts })
}

pub fn advance(edit props: List<Prop>, edit drops: [Drop], edit dice: Dice) {
  claim if (old props).all(prop => prop.kind != :lamp) { identical(drops, old drops) }

  for edit prop in props {
    prop.ticks_left -= 1
    prop.fall()
    if prop.kind == :lamp and prop.is_working() { prop.shine(edit drops, edit dice) }
  }

  props.retain(prop => prop.ticks_left > 0)
}

// One that's dropped outside the walls falls to the street.
fn Prop.fall(edit self) {
  floor = tower.floor_at(@y)
  inside = tower.interior(floor)
  has_floor = floor == 0 or (inside.left <= @x <= inside.right and not tower.is_in_shaft(@x))
  @vy = min(@vy + 0.16, 6.0)
  @y += @vy
  if has_floor and @y >= inside.bottom { (@y, @vy) = (inside.bottom, 0.0) }
}

// A bulb that's under the surface goes out.
fn Prop.shine(edit self, edit drops: [Drop], edit dice: Dice) {
  // A lamp does nothing to another floor's ink, and only its own floor's can put it out.
  spec own_floor = tower.floor_at(old @y)
  claim every index, was in old drops {
    tower.floor_at(was.y) == own_floor or identical(drops[index], was)
  }

  claim identical(self, old self)
    or (any was in old drops { was.form == :wet and tower.floor_at(was.y) == own_floor })

  // Its floor is that of its base, since the bulb can start out above the ceiling.
  (floor, bulb_y) = (tower.floor_at(@y), @y - 16.0)
  is_drowned = drops.any(drop => {
    drop.form == :wet and drop.is_buried and drop.is_near_on(floor, 7.0, @x, bulb_y)
  })

  if is_drowned {
    @ticks_left = fading_ticks
  } else {
    fire.heat(edit drops, floor, @x, bulb_y, edit dice)
  }
}

pub fn Prop.trip(edit self, edit person: Person) {
  is_underfoot = @y == person.y and (person.x - @x).abs() < 7.0
  if @kind == :peel and @is_working() and is_underfoot and person.activity.can_trip {
    person.skid(2.4)
    (@ticks_left, @vy) = (fading_ticks, -3.0)
  }
}
