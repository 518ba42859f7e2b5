// The darkness that's in the tower.
import browser
import ../rules/darkness { Darkness }
import ../rules/drop { Drop }
import ../rules/tower { Area }
import ./blots { Blots }
import ./brush { Pen, at }
import ./night

// For this many ticks, a wisp is still part of the gush from its window.
const gush_ticks = 30

// Watered ink is a pale wash, which is darker wherever there's enough pigment.
pub fn paint_pools(pen: Pen, darkness: Darkness, view: Area) {
  var pigment = Blots()
  for drop in darkness.drops { add_drop(edit pigment, drop, (1.0 - drop.thinness).powi(2)) }
  for wisp in darkness.sky.wisps {
    if wisp.age >= gush_ticks { continue }
    place = night.wisp_place(wisp, F64(wisp.age), view)
    pigment.add(place.x, place.y, 14.0 - 8.0 * F64(wisp.age) / F64(gush_ticks), 1.0)
  }

  var wash = Blots()
  for drop in darkness.drops {
    if drop.thinness > 0.05 { add_drop(edit wash, drop, 1.0) }
  }

  pen.fill_style = "rgb(48 62 92 / 0.7)"
  brush.fill_loops(pen, wash.shores(0.5))
  pen.fill_style = brush.ink_wash(0.45)
  brush.fill_loops(pen, pigment.shores(0.27))
  pen.fill_style = brush.ink
  brush.fill_loops(pen, pigment.shores(0.5))
  paint_gleams(pen, darkness.drops)
  for drop in darkness.drops {
    if drop.form is :tacky | :glued { paint_polish(pen, drop) }
  }
}

// A drop in a pool is wide enough to leave no gaps. One on its own is small, and has a tail.
fn add_drop(edit blots: Blots, drop: Drop, depth: F64) {
  if drop.form is not :wet | :tacky | :glued { return }
  blots.add(
    drop.x,
    drop.y,
    min(6.0 + 2.0 * drop.quirk + 5.5 * drop.crowding, 11.5) + 2.0 * drop.thinness,
    depth,
  )
  if drop.crowding < 0.6 {
    blots.add(drop.x - drop.vx * 1.8, drop.y - drop.vy * 1.8, 6.0, depth * 0.7)
  }
}

// A few drops catch the light. That makes the ink look wet, and shows its currents.
fn paint_gleams(pen: Pen, drops: [Drop]) {
  pen.begin_path()
  for drop in drops {
    if drop.form != :wet or drop.quirk < 0.9 or drop.crowding < 0.4 { continue }
    pen.move_to(drop.x + 1.0, drop.y - 2.0)
    pen.line_to(
      drop.x - 1.0 - (drop.vx * 7.0).clamp(-8.0, 8.0),
      drop.y - 2.0 - (drop.vy * 7.0).clamp(-8.0, 8.0),
    )
  }

  pen.stroke_style = "rgb(170 185 220 / 0.3)"
  pen.line_width = 0.9
  pen.stroke()
}

// Dried ink is matte and a little brown.
const stain_color = "rgb(48 37 32 / 0.8)"

pub fn paint_stains(pen: Pen, drops: [Drop]) {
  pen.fill_style = stain_color
  for drop in drops {
    if drop.form is not :dried | :smoldering { continue }
    if drop.tile_below() == :air { paint_splotch(pen, drop) } else { paint_crust(pen, drop) }
  }
}

fn paint_crust(pen: Pen, drop: Drop) {
  (middle, half) = (at(drop.x, drop.y + 2.2), at(4.5 + 2.5 * drop.quirk, 0.0))
  brush.leaf(pen, middle - half, middle - at(0.0, 4.5), middle + half, 4.5)
  brush.dot(pen, drop.x + 8.0 * drop.quirk - 4.0, drop.y - 3.6, 0.8)
}

// A mark on the wallpaper, with spatters round it and a run beneath it.
fn paint_splotch(pen: Pen, drop: Drop) {
  var dice = brush.dice_at(drop.x, drop.y)
  middle = at(drop.x, drop.y)
  for spread in [1.0, 2.5, 3.5, 6.0, 7.0] {
    brush.dot(pen, drop.x + dice.wobble(spread), drop.y + dice.wobble(spread), 4.0 - spread * 0.48)
  }

  run = at(0.0, min(dice.between(8.0, 20.0), tower.floor_y(tower.floor_at(drop.y)) - drop.y))
  brush.leaf(pen, middle, middle + run * 0.9, middle + run, 1.8)
}

// This goes over the people who are wearing it.
pub fn paint_carried(pen: Pen, drops: [Drop]) {
  for drop in drops {
    match drop.form {
      :on_shoes => {
        pen.fill_style = brush.ink
        brush.dot(pen, drop.x + 8.0 * drop.quirk - 4.0, drop.y + 1.0, 2.6)
      }
      :on_clothes => {
        pen.fill_style = brush.ink
        brush.dot(pen, drop.x, drop.y, 4.4)
        paint_polish(pen, drop)
      }
      else => {}
    }
  }
}

// The amber shine on waxed ink.
fn paint_polish(pen: Pen, drop: Drop) {
  middle = at(drop.x, drop.y)
  pen.fill_style = brush.amber
  brush.leaf(
    pen,
    middle + at(-4.0, 1.0),
    middle + at(-4.0, -5.0),
    middle + at(2.5, -3.5),
    1.6 + drop.quirk,
  )
}
