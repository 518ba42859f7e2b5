// The windows, which are red because they're the first thing to press.
import browser
import math { pi }
import ../rules/tower { Area, Opening }
import ../rules/windows { Windows }
import ./brush { Pen, area, at }

pub fn paint(pen: Pen, windows: Windows) {
  for number, opening in tower.openings {
    if windows.is_painted_shut(number) {
      paint_over(pen, opening.area)
    } else {
      paint_shutter(pen, opening, windows.is_open[number])
    }
  }
}

// One that's painted shut is gray and crossed out, so that it doesn't ask to be pressed.
fn paint_over(pen: Pen, pane: Area) {
  Area { left, top, right, bottom } = pane.grown(1.5)
  brush.panel(pen, pane.grown(1.5), brush.gray)
  brush.line(pen, at(left, top), at(right, bottom), 1.8)
  brush.line(pen, at(right, top), at(left, bottom), 1.8)
}

// Each shutter is drawn as if it faced east and hung from a hinge at the origin.
fn paint_shutter(pen: Pen, opening: Opening, is_open: Bool) {
  pen.save()
  pen.translate(opening.area.middle_x(), opening.area.middle_y())
  if opening.area.left < tower.width / 2.0 { pen.scale(-1, 1) }
  if opening.facing == :up { pen.rotate(-pi / 2.0) }
  pen.translate(1, -16)
  if is_open { pen.rotate(-1.95) }
  brush.panel(pen, area(-4.5, 0.0, 9.0, 32.0), brush.vermilion)
  pen.fill_style = brush.paper
  for top in [4.0, 17.5] { pen.fill_rect(-1.2, top, 2.4, 10.5) }
  pen.restore()
}
