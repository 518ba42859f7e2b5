// The darkness that's in the air.
import browser
import math { pi }
import ../rules/drop { Drop }
import ../rules/fire
import ./brush { Pen, at }

pub fn paint(pen: Pen, drops: [Drop]) {
  for drop in drops {
    match drop.form {
      :foam => paint_bubble(pen, drop)
      :smoldering => paint_ember(pen, drop)
      :soot => paint_soot(pen, drop)
      else => {}
    }
  }
}

fn paint_bubble(pen: Pen, drop: Drop) {
  radius = (3.8 + 3.6 * drop.quirk) * min(0.5 + drop.seconds(), 1.0)
  pen.fill_style = "rgb(146 146 156 / 0.88)"
  brush.dot(pen, drop.x, drop.y, radius)
  pen.stroke_style = "#45454f"
  pen.line_width = 0.7
  pen.stroke()
  pen.fill_style = brush.white
  brush.dot(pen, drop.x - radius * 0.35, drop.y - radius * 0.35, radius * 0.2)
}

fn paint_ember(pen: Pen, drop: Drop) {
  heat = (pi * F64(drop.age) / F64(fire.ticks_to_burn)).sin().abs()
  flicker = (drop.seconds() * 17.0 + drop.quirk * 40.0).sin()
  base = at(drop.x, drop.y + 3.0)
  pen.fill_style = "rgb(255 120 40 / 0.2)"
  brush.dot(pen, drop.x, drop.y, 9.0 * heat)
  pen.fill_style = brush.vermilion
  brush.leaf(
    pen,
    base,
    base - at(0.0, 2.0),
    base - at(2.0 * flicker, (13.0 + 2.0 * flicker) * heat),
    6.0,
  )
  pen.fill_style = "#ffd060"
  brush.dot(pen, drop.x, drop.y, 1.6 * heat)
}

// A smudge, with a few smuts circling in it.
fn paint_soot(pen: Pen, drop: Drop) {
  spread = min(3.0 + drop.seconds() * 4.0, 8.0)
  for smut in [0.0, 2.3, 4.1] {
    offset = brush.toward(drop.seconds() * (1.0 + smut / 3.0) + drop.quirk * 50.0 + smut) * spread
    pen.fill_style = "rgb(40 32 30 / 0.17)"
    brush.dot(pen, drop.x + offset.x / 2.0, drop.y + offset.y / 2.0, spread)
    pen.fill_style = brush.ink
    pen.fill_rect(drop.x - offset.x, drop.y + offset.y, 1.7, 1.7)
  }
}
