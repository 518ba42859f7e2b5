// The things that the player pours and drops.
import browser
import ../rules/supplies { Splash, Supply }
import ./brush { Pen, at }

table color_of(supply: Supply) -> Str {
  :water => brush.blue
  :soap  => brush.pink
  :wax   => brush.amber
}

pub fn paint_splashes(pen: Pen, splashes: [Splash]) {
  for splash in splashes {
    size = 2.4 * min(3.0 - 3.0 * F64(splash.age) / F64(supplies.splash_ticks), 1.0)
    (head, motion) = (at(splash.x, splash.y - 1.5), at(splash.vx, splash.vy))
    pen.fill_style = color_of(splash.supply)
    brush.dot(pen, head.x, head.y, size)
    brush.leaf(pen, head - motion * 4.0, head, head + motion * 0.5, size * 1.8)
  }
}
