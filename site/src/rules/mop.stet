// What a mop does to the drops near it. `nearby` holds their indexes.
import ./dice { Dice }
import ./drop { Drop }
import ./person { Person }

// How far in front of the feet a mop's head is.
pub const reach = 17.0

pub fn push(cleaner: Person, edit drops: [Drop], nearby: [Int]) {
  for index in nearby {
    edit drop = drops[index]
    ahead = cleaner.distance_ahead(drop.x)
    if drop.form.is_liquid and -2.0 < ahead < reach + 5.0 and drop.y > cleaner.y - 17.0 {
      drop.vx += (cleaner.facing * 1.7 - drop.vx) * 0.5
      drop.vy -= 0.08
    }
  }
}

// Flings a mopful up at the window, whether or not that's open.
pub fn heave(cleaner: Person, edit drops: [Drop], nearby: [Int], edit dice: Dice) {
  for index in nearby {
    edit drop = drops[index]
    if drop.form.is_liquid
        and cleaner.distance_ahead(drop.x) > -16.0
        and drop.y > cleaner.y - 26.0 {
      drop.vx = cleaner.facing * dice.between(1.0, 1.8)
      drop.vy = -dice.between(2.6, 3.6)
    }
  }
}

fn is_stain_in_reach(drop: Drop, cleaner: Person) -> Bool {
  drop.form == :dried and -2.0 < cleaner.distance_ahead(drop.x) < reach + 8.0
}

// The height of a stain that the mop has come to, if there is one.
pub fn next_stain_y(cleaner: Person, drops: [Drop], nearby: [Int]) -> F64? {
  stain = try nearby.first_where(index => {
    is_stain_in_reach(drops[index], cleaner) and cleaner.distance_ahead(drops[index].x) < reach
  })

  drops[stain].y
}

pub fn scrub(cleaner: Person, edit drops: [Drop], nearby: [Int]) {
  for index in nearby {
    edit drop = drops[index]
    has_loosened = F64(cleaner.ticks) > 40.0 + 35.0 * drop.quirk
    if has_loosened
        and is_stain_in_reach(drop, cleaner)
        and (drop.y - cleaner.scrubbing_y).abs() < 14.0 {
      drop.become(:wet)

      // The mop is damp, which keeps the ink from drying again on its way down the wall.
      drop.thinness = 0.2
    }
  }
}
