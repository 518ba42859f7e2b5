// How wet ink runs. Crowded drops push each other apart and sparse ones cling together, after
// Clavet's "Particle-based viscoelastic fluid simulation".
import ./drop { Drop }
import ./neighbors { Pair }
import ./tower
import ./windows { Windows }

pub const gravity = 0.1

const easy_crowding = 0.76
const stiffness = 1.3
const strongest_cling = -0.07
const contact_push = 0.7

// A drop this crowded is held up by the ones below it. Without that, nine floors of ink would
// squash the lobby's, and the tower wouldn't stay brim full.
const weightless_crowding = 1.16

// Watery ink takes up more room, as if it were this much more crowded.
const swelling = 0.3
const evaporation = 0.0003

// An open window draws liquid toward it from this far away.
const suction_reach = 30.0

// It's weaker than gravity. If they were equal, a drop could hover under a skylight for good.
const suction: F64 = 0.9 * gravity

// Lets each drop push on its neighbors.
pub fn jostle(edit drops: [Drop]) {
  claim every index, was in old drops { drops[index].is_not_relit(was) }

  pairs = neighbors.pairs(drops)
  measure_crowding(edit drops, pairs)
  for pair in pairs { interact(edit drops, pair) }
}

fn measure_crowding(edit drops: [Drop], pairs: [Pair]) {
  for edit drop in drops {
    drop.crowding = 0.0
    drop.is_buried = false
  }

  for pair in pairs {
    drops[pair.first].crowding += pair.closeness * pair.closeness
    drops[pair.second].crowding += pair.closeness * pair.closeness
    if pair.y > 0.6 { drops[pair.second].is_buried = true }
    if pair.y < -0.6 { drops[pair.first].is_buried = true }
  }
}

fn interact(edit drops: [Drop], pair: Pair) {
  push = push_between(drops[pair.first], drops[pair.second], pair)
  drops[pair.first].push(-push * pair.x, -push * pair.y)
  drops[pair.second].push(push * pair.x, push * pair.y)

  seepage = (drops[pair.first].thinness - drops[pair.second].thinness) * pair.closeness * 0.02
  if seepage == 0.0 or has_slab_between(drops[pair.first], drops[pair.second]) { return }
  drops[pair.first].thinness -= seepage
  drops[pair.second].thinness += seepage
}

// Neighbors are less than two tiles apart, so a slab that's between them covers the midpoint.
fn has_slab_between(first: Drop, second: Drop) -> Bool {
  tower.tile_at((first.x + second.x) / 2.0, (first.y + second.y) / 2.0) is :wall | :grille
}

fn push_between(first: Drop, second: Drop, pair: Pair) -> F64 {
  excess = (first.crowding + second.crowding + swelling * (first.thinness + second.thinness)) / 2.0
    - easy_crowding
  pressure =
    max(excess * stiffness, strongest_cling) + contact_push * max(pair.closeness - 0.5, 0.0)
  closing_speed = (first.vx - second.vx) * pair.x + (first.vy - second.vy) * pair.y
  (pressure + closing_speed * 0.2) * pair.closeness
}

pub fn run(edit drop: Drop, windows: Windows) {
  weight = (weightless_crowding - drop.crowding) / (weightless_crowding - easy_crowding)
  drop.vy += gravity * weight.clamp(0.0, 1.0)
  thickness = max(1.0 - 1.2 * drop.thinness, 0.04)
  drag = 0.03 * thickness * min(drop.crowding, 1.0)
  drop.push(-drop.vx * drag, -drop.vy * drag)
  match drop.tile_below() {
    :air => {}
    // The steps are worn, so nothing comes to rest on them.
    :step => drop.vx -= 0.16
    :wall | :grille | :pane => drop.vx *= 1.0 - 0.06 * thickness
  }

  drop.thinness = max(drop.thinness - evaporation, 0.0)
  draw_to_window(edit drop, windows, suction_reach, suction)
  drop.glide()
}

pub fn draw_to_window(edit drop: Drop, windows: Windows, reach: F64, strength: F64) {
  nearest = tower.nearest_window(drop.x, drop.y)
  if not windows.is_open[nearest] { return }
  pane = tower.openings[nearest].area
  (dx, dy) = (pane.middle_x() - drop.x, pane.middle_y() - drop.y)
  distance = (dx * dx + dy * dy).sqrt()
  if distance < reach {
    drop.push(dx / distance * strength, dy / distance * strength)
  }
}
