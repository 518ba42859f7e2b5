// The help that the player pours in. A supply has no darkness of its own. It changes the first ink
// that it can, and is used up.
import ./dice { Dice }
import ./drop { Drop, Form }
import ./flow
import ./person { Person }
import ./tower

pub type Supply = water | soap | wax

pub const splash_ticks = 150

// A splash is set off by ink this near, and then changes all that's within its spread.
const touching = 8.0
const spread = 13.0

pub data Splash { supply: Supply, x: F64, y: F64, vx: F64, vy: F64, age: Int = 0 }

pub fn Splash.new(supply: Supply, x: F64, y: F64, edit dice: Dice) -> Splash {
  Splash { supply, x: x + dice.wobble(3.0), y, vx: dice.wobble(0.6), vy: dice.between(0.4, 1.6) }
}

// What each supply turns each form of ink into.
table reaction(supply: Supply, form: Form) -> Form? {
  :water | _                      => :wet
  :soap  | :wet or :dried         => :foam
  :wax   | :wet or :foam or :soot => :tacky
  :wax   | :dried                 => :glued
  _      | _                      => none
}

fn would_change(supply: Supply, drop: Drop) -> Bool {
  form = reaction(supply, drop.form) else return false
  form != drop.form or drop.thinness < 0.7
}

spec fn Splash.next_floor(self) -> Int {
  var fallen = self
  fallen.fall()
  tower.floor_at(fallen.y)
}

pub fn advance(edit splashes: List<Splash>, edit drops: [Drop]) {
  // Ink is left just as it was unless a splash has got to its floor.
  claim every index, was in old drops {
    identical(drops[index], was)
      or (any splash in old splashes { splash.next_floor() == tower.floor_at(was.y) })
  }

  claim every index, was in old drops { drops[index].is_not_relit(was) }

  for edit splash in splashes {
    splash.fall()
    splash.soak_into(edit drops)
  }

  splashes.retain(splash => splash.age < splash_ticks and splash.y < tower.height)
}

// A supply that reaches the floor gets under people's feet.
pub fn Splash.trip(self, edit person: Person) {
  if not person.activity.can_trip or (person.x - @x).abs() + (person.y - @y).abs() > 6.0 { return }
  if @supply == :wax { person.begin(:stuck) } else { person.skid(1.7) }
}

fn Splash.soak_into(edit self, edit drops: [Drop]) {
  // A splash changes only its own floor's ink, and only a touch of that can set it off.
  spec own_floor = tower.floor_at(old @y)
  claim every index, was in old drops {
    tower.floor_at(was.y) == own_floor or identical(drops[index], was)
  }

  claim (identical(self, old self) and identical(drops, old drops))
    or (any was in old drops {
      tower.floor_at(was.y) == own_floor and was.is_within(touching, @x, @y)
    })

  floor = tower.floor_at(@y)
  is_set_off = drops.any(drop => {
    drop.is_near_on(floor, touching, @x, @y) and would_change(@supply, drop)
  })

  if not is_set_off { return }

  @age = splash_ticks
  for index in 0..drops.size {
    if not drops[index].is_near_on(floor, spread, @x, @y) { continue }
    edit drop = drops[index]
    drop.become(reaction(@supply, drop.form) else continue)
    drop.thinness = if @supply == :water { 1.0 } else { 0.0 }
    drop.push(@vx * 0.4, @vy * 0.4)
  }
}

// Only a splash that's in the air indoors is stopped by anything. One that's poured on the roof or
// into a slab leaks through, so the player needn't aim well.
fn Splash.fall(edit self) {
  // The boards are the top of a slab's tiles, but what's poured on them is still in the room.
  if @y == tower.floor_y(tower.floor_at(@y)) { @y -= 0.1 }

  @age += 1
  @vy = min(@vy + flow.gravity, 4.0)
  is_indoors = tower.tile_at(@x, @y) == :air
  if is_indoors and tower.tile_at(@x + @vx, @y) != :air { @vx *= -0.5 } else { @x += @vx }
  if is_indoors and tower.tile_at(@x, @y + @vy) != :air {
    @vx += (@vy * 0.25).copysign(@vx)
    @vy *= -0.3
  } else {
    @y += @vy
  }
}
