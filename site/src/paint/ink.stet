// The darkness that's in the tower.
import browser
import ../rules/drop { Drop }
import ./night
import ../rules/tower { Area }
import ../rules/darkness { Darkness }
import ./blots { Blots }
import ./brush { Pen }

// For this many ticks, a wisp is still part of the gush from its window.
const gush_ticks = 30

pub fn paint_pools(pen: Pen, darkness: Darkness, view: Area) {
  var pools = Blots()
  for drop in darkness.drops {
    if drop.form.is_liquid { add_drop(edit pools, drop, 1.0) }
  }

  for index, wisp in darkness.sky.wisps {
    if wisp.age >= gush_ticks { continue }
    place = night.wisp_place(wisp, F64(wisp.age), darkness.sky.settled + index, view)
    pools.add(place.x, place.y, 13.0 - 8.0 * F64(wisp.age) / F64(gush_ticks), 1.0)
  }

  pen.fill_style = brush.ink
  pen.fill(pools.deeper_than(0.5))
}

// A drop in a pool is wide enough to leave no gaps. One on its own is small, and has a tail.
fn add_drop(edit blots: Blots, drop: Drop, depth: F64) {
  blots.add(drop.x, drop.y, min(6.0 + 2.0 * drop.quirk + 5.5 * drop.crowding, 11.5), depth)
  if drop.crowding < 0.6 {
    blots.add(drop.x - drop.vx * 1.8, drop.y - drop.vy * 1.8, 6.0, depth * 0.7)
  }
}
