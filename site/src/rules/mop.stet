// What a mop does to the drops near it. `nearby` holds their indexes.
import ./dice { Dice }
import ./drop { Drop }
import ./person { Person }

// How far in front of the feet a mop's head is.
pub const reach = 17.0

const chance_of_forgetting_the_glass = 0.2

fn is_ink_ahead(drop: Drop, cleaner: Person) -> Bool {
  ahead = cleaner.distance_ahead(drop.x)
  drop.form.is_liquid and -2.0 < ahead < reach + 5.0 and drop.y > cleaner.y - 17.0
}

pub fn has_ink_ahead(cleaner: Person, drops: [Drop], nearby: [Int]) -> Bool {
  nearby.any(index => is_ink_ahead(drops[index], cleaner))
}

pub fn push(cleaner: Person, edit drops: [Drop], nearby: [Int]) {
  for index in nearby {
    edit drop = drops[index]
    if is_ink_ahead(drop, cleaner) {
      drop.vx += (cleaner.facing * 1.7 - drop.vx) * 0.5
      drop.vy -= 0.08
    }
  }
}

// Flings a mopful up at the window. If the way out is behind the cleaner, it goes over their
// shoulder instead, unless they forget that the window is shut.
pub fn heave(cleaner: Person, edit drops: [Drop], nearby: [Int], edit dice: Dice) {
  is_forward = not cleaner.is_going_back
    or (cleaner.is_at_wall() and dice.chance(chance_of_forgetting_the_glass))
  way = if is_forward { cleaner.facing } else { -cleaner.facing }
  for index in nearby {
    edit drop = drops[index]
    if drop.form.is_liquid
        and cleaner.distance_ahead(drop.x) > -16.0
        and drop.y > cleaner.y - 26.0 {
      drop.vx = way * dice.between(1.0, 1.8)
      drop.vy = -dice.between(2.6, 3.6)
    }
  }
}

fn is_stain_in_reach(drop: Drop, cleaner: Person) -> Bool {
  drop.form == :dried and -2.0 < cleaner.distance_ahead(drop.x) < reach + 8.0
}

// The height of a stain that the mop has come to, if there is one.
pub fn next_stain_y(cleaner: Person, drops: [Drop], nearby: [Int]) -> F64? {
  stain = try nearby.first_where(index => {
    is_stain_in_reach(drops[index], cleaner) and cleaner.distance_ahead(drops[index].x) < reach
  })

  drops[stain].y
}

pub fn scrub(cleaner: Person, edit drops: [Drop], nearby: [Int]) {
  for index in nearby {
    edit drop = drops[index]
    has_loosened = F64(cleaner.ticks) > 40.0 + 35.0 * drop.quirk
    if has_loosened
        and is_stain_in_reach(drop, cleaner)
        and (drop.y - cleaner.scrubbing_y).abs() < 14.0 {
      drop.become(:wet)

      // The mop is damp, which keeps the ink from drying again on its way down the wall.
      drop.thinness = 0.2
    }
  }
}
