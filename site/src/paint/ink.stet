// The darkness that's in the tower.
import browser
import ../rules/darkness { Darkness }
import ./blots { Blots }
import ./brush { Pen }

pub fn paint_pools(pen: Pen, darkness: Darkness) {
  var pools = Blots()
  for drop in darkness.drops {
    if drop.form.is_liquid { pools.add(drop.x, drop.y, 11.0, 1.0) }
  }

  pen.fill_style = brush.ink
  pen.fill(pools.deeper_than(0.5))
}
