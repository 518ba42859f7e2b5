// What a mop does to the drops near it. `nearby` holds their indexes.
import ./dice { Dice }
import ./drop { Drop }
import ./person { Person }

// How far in front of the feet a mop's head is.
pub const reach = 17.0

pub fn push(cleaner: Person, edit drops: [Drop], nearby: [Int]) {
  for index in nearby {
    edit drop = drops[index]
    ahead = cleaner.distance_ahead(drop.x)
    if drop.form.is_liquid and -2.0 < ahead < reach + 5.0 and drop.y > cleaner.y - 17.0 {
      drop.vx += (cleaner.facing * 1.7 - drop.vx) * 0.5
      drop.vy -= 0.08
    }
  }
}

// Flings a mopful up at the window, whether or not that's open.
pub fn heave(cleaner: Person, edit drops: [Drop], nearby: [Int], edit dice: Dice) {
  for index in nearby {
    edit drop = drops[index]
    if drop.form.is_liquid
        and cleaner.distance_ahead(drop.x) > -16.0
        and drop.y > cleaner.y - 26.0 {
      drop.vx = cleaner.facing * dice.between(1.0, 1.8)
      drop.vy = -dice.between(2.6, 3.6)
    }
  }
}
