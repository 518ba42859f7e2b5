// The street, and the low buildings that make the tower look tall.
import browser
import ../rules/tower { Area }
import ./brush { Pen, area, at }

const street: F64 = tower.floor_y(0)

pub fn paint(pen: Pen, view: Area) {
  paint_row(pen, view, 44.0, 230.0, 0.11)
  paint_row(pen, view, 62.0, 130.0, 0.24)
  pen.fill_style = "#33343d"
  brush.line(pen, at(view.left, street + 4.0), at(view.right, street + 4.0), 8.0)
  brush.cover(pen, Area { ..view, top: street + 4.0 })
}

// Each plot has its own dice, so the skyline stays the same when the window is resized.
fn paint_row(pen: Pen, view: Area, plot_width: F64, tallest: F64, strength: F64) {
  var left = (view.left / plot_width).floor() * plot_width
  while left < view.right {
    var dice = brush.dice_at(left, tallest)
    height = tallest * dice.between(0.35, 1.0)
    paint_block(
      pen,
      area(left, street - height, plot_width * dice.between(0.7, 0.95), height),
      strength,
    )
    left += plot_width
  }
}

// A building is three broad downstrokes, sometimes with an aerial.
fn paint_block(pen: Pen, block: Area, strength: F64) {
  var dice = brush.dice_at(block.left, block.top)
  for share in [0.18, 0.5, 0.82] {
    x = block.left + block.width() * share
    pen.fill_style = brush.ink_wash(strength * dice.between(0.8, 1.2))
    spine = [at(x, block.top + dice.wobble(1.5)), at(x + dice.wobble(1.5), street + 2.0)]
    pen.fill(brush.ribbon(spine, [block.width() * 0.38, block.width() * 0.31]))
    if dice.chance(0.12) {
      brush.line(pen, at(x, block.top), at(x, block.top - 22.0), 2.0)
    }

    pen.fill_style = brush.paper
    for storey in 1..(block.height() / 13.0).to_int_clamped() {
      if dice.chance(strength) {
        pen.fill_rect(x - 1.5, block.top + F64(storey) * 13.0, 3, 4.5)
      }
    }
  }
}
