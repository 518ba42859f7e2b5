// The windows, which are red because they're the first thing to press.
import browser
import math { pi }
import ../rules/tower { Opening }
import ../rules/windows { Windows }
import ./brush { Pen, area }

pub fn paint(pen: Pen, windows: Windows) {
  for number, opening in tower.openings { paint_shutter(pen, opening, windows.is_open[number]) }
}

// Each shutter is drawn as if it faced east and hung from a hinge at the origin.
fn paint_shutter(pen: Pen, opening: Opening, is_open: Bool) {
  pen.save()
  pen.translate(opening.area.middle_x(), opening.area.middle_y())
  if opening.area.left < tower.width / 2.0 { pen.scale(-1, 1) }
  if opening.facing == :up { pen.rotate(-pi / 2.0) }
  pen.translate(1, -16)
  if is_open { pen.rotate(-1.95) }
  brush.panel(pen, area(-4.5, 0.0, 9.0, 32.0), brush.vermilion)
  pen.fill_style = brush.paper
  for top in [4.0, 17.5] { pen.fill_rect(-1.2, top, 2.4, 10.5) }
  pen.restore()
}
