// The things that the player pours and drops.
import browser
import ../rules/props { Prop }
import ../rules/supplies { Splash, Supply }
import ./brush { Pen, at }
import ./sketch { Sketch }

table color_of(supply: Supply) -> Str {
  :water => brush.blue
  :soap  => brush.pink
  :wax   => brush.amber
}

pub fn paint_splashes(pen: Pen, splashes: [Splash]) {
  for splash in splashes {
    size = 2.4 * min(3.0 - 3.0 * F64(splash.age) / F64(supplies.splash_ticks), 1.0)
    (head, motion) = (at(splash.x, splash.y - 1.5), at(splash.vx, splash.vy))
    pen.fill_style = color_of(splash.supply)
    brush.dot(pen, head.x, head.y, size)
    brush.leaf(pen, head - motion * 4.0, head, head + motion * 0.5, size * 1.8)
  }
}

pub fn paint_prop(pen: Pen, prop: Prop) {
  pen.save()
  pen.global_alpha = min(F64(prop.ticks_left) / F64(props.fading_ticks), 1.0)
  pen.translate(prop.x, prop.y)
  pen.rotate(prop.vy * 0.25)
  match prop.kind {
    :lamp => paint_desk_lamp(pen, prop.is_working())
    :peel => paint_peel(pen)
  }

  pen.restore()
}

fn paint_desk_lamp(pen: Pen, is_on: Bool) {
  if is_on {
    pen.fill_style = brush.glow(pen, 5.0, -16.0, 52.0, 0.9)
    brush.dot(pen, 5.0, -16.0, 52.0)
  }

  var lamp = Sketch()
  lamp.stroke(at(-11.0, -1.5), at(3.0, -1.5), 3.6, bend: 1.5)
  lamp.bar(at(-4.0, -2.0), at(-9.0, -13.0), 1.6)
  lamp.bar(at(-9.0, -13.0), at(1.0, -22.0), 1.6)
  lamp.dot(at(6.0, -16.0), 3.2, color: if is_on { "#ffe9a0" } else { brush.gray })
  lamp.stroke(at(-1.0, -13.0), at(12.0, -22.0), 6.5, bend: 8.0, color: "#2f7d5b")
  lamp.paint(pen)
}

fn paint_peel(pen: Pen) {
  var peel = Sketch()
  for spread in [-1.0, 0.3, 1.0] {
    peel.stroke(at(0.0, -9.0), at(10.0 * spread, -1.0), 4.0, bend: -4.0 * spread, color: "#e2b816")
  }

  peel.bar(at(0.0, -8.0), at(1.0, -12.0), 2.0, color: brush.wood)
  peel.paint(pen)
}
