// The paints, and a brush that makes tapered strokes.
import browser
import math { tau }
import ../rules/dice { Dice }
import ../rules/tower { Area }

pub type Pen = CanvasRenderingContext2D

pub const paper = "#f4efe3"
pub const white = "#fffdf6"
pub const ink = "#0d0e14"
pub const gray = "#8d8c8c"
pub const vermilion = "#d2402a"
pub const amber = "#e3a52b"
pub const blue = "#5b9fd0"
pub const wood = "#9a6b35"
pub const pink = "#ec9bb4"

pub fn ink_wash(strength: F64) -> Text { "rgb(13 14 20 / {strength})" }
pub fn lamplight(strength: F64) -> Text { "rgb(255 208 96 / {strength})" }

pub data Point { x: F64, y: F64 }
pub Point is vector

pub fn at(x: F64, y: F64) -> Point { Point { x, y } }
pub fn toward(angle: F64) -> Point { at(angle.cos(), angle.sin()) }
pub fn Point.length(self) -> F64 { (@x * @x + @y * @y).sqrt() }
pub fn Point.direction(self) -> Point { self / max(@length(), 0.001) }

// Two numbers always give the same dice, so that a mark doesn't flicker when it's painted again.
pub fn dice_at(x: F64, y: F64) -> Dice { Dice((x * 131.0 + y * 7919.0).to_int_clamped()) }

// The outline of a stroke that lands heavily at `from`, bends toward `via`, and lifts off at `to`.
pub fn stroke_shape(from: Point, via: Point, to: Point, width: F64) -> Path2D {
  pressures = [0.2, 0.6, 0.88, 1.0, 1.0, 0.94, 0.86, 0.76, 0.62, 0.44, 0.14]
  var spine = List<Point>()
  for index in 0..pressures.size {
    // The points are closest together at the start, to round it.
    share = F64(index) / F64(pressures.size - 1)
    t = share * share.sqrt()
    spine.push(from * ((1.0 - t) * (1.0 - t)) + via * (2.0 * t * (1.0 - t)) + to * (t * t))
  }

  ribbon(spine, pressures.map(pressure => pressure * width))
}

// A shape that follows `spine`, and has the given width at each of its points.
pub fn ribbon(spine: [Point], widths: [F64]) -> Path2D {
  offsets = List.filled_by(spine.size, index => {
    along = spine[min(index + 1, spine.size - 1)] - spine[max(index - 1, 0)]
    at(-along.y, along.x).direction() * (widths[index] / 2.0)
  })

  shape = Path2D()
  for index, point in spine {
    shape.line_to(point.x + offsets[index].x, point.y + offsets[index].y)
  }

  for index, point in reverse spine {
    shape.line_to(point.x - offsets[index].x, point.y - offsets[index].y)
  }

  shape.close_path()
  shape
}

pub fn fill_loops(pen: Pen, loops: [List<Point>]) {
  pen.begin_path()
  for points in loops {
    pen.move_to(points[0].x, points[0].y)
    for point in points[1..] { pen.line_to(point.x, point.y) }
  }

  pen.fill()
}

pub fn curve(pen: Pen, from: Point, via: Point, to: Point, width: F64) {
  pen.fill(stroke_shape(from, via, to, width))
}

// A stroke that's pointed at both ends. It's cheap enough to paint by the thousand.
pub fn leaf(pen: Pen, from: Point, via: Point, to: Point, width: F64) {
  along = to - from
  bulge = at(-along.y, along.x).direction() * width
  pen.begin_path()
  pen.move_to(from.x, from.y)
  pen.quadratic_curve_to(via.x + bulge.x, via.y + bulge.y, to.x, to.y)
  pen.quadratic_curve_to(via.x - bulge.x, via.y - bulge.y, from.x, from.y)
  pen.fill()
}

// A line that's ruled by hand, so that it wavers and swells.
pub fn line(pen: Pen, from: Point, to: Point, width: F64) {
  var dice = dice_at(from.x + to.y, from.y - to.x)
  steps = ((to - from).length() / 11.0).to_int_clamped(2, 300)
  spine = List.filled_by(steps + 1, step => {
    from + (to - from) * (F64(step) / F64(steps)) + at(dice.wobble(0.35), dice.wobble(0.35))
  })

  pen.fill(ribbon(spine, List.filled_by(steps + 1, _ => width * dice.between(0.6, 1.25))))
}

pub fn outline(pen: Pen, area: Area, width: F64) {
  Area { left, top, right, bottom } = area
  line(pen, at(left - 1.0, top), at(right + 1.0, top), width)
  line(pen, at(left - 1.0, bottom), at(right + 1.0, bottom), width)
  line(pen, at(left, top), at(left, bottom), width)
  line(pen, at(right, top), at(right, bottom), width)
}

pub fn area(left: F64, top: F64, width: F64, height: F64) -> Area {
  Area { left, top, right: left + width, bottom: top + height }
}

pub fn cover(pen: Pen, area: Area) {
  pen.fill_rect(area.left, area.top, area.width(), area.height())
}

// A colored box with an inked edge.
pub fn panel(pen: Pen, area: Area, color: Str, edge: F64 = 1.3) {
  pen.fill_style = color
  cover(pen, area)
  pen.fill_style = ink
  outline(pen, area, edge)
}

pub fn circle(middle: Point, radius: F64) -> Path2D {
  shape = Path2D()
  shape.arc(middle.x, middle.y, radius, 0, tau)
  shape
}

// A star with four points.
pub fn sparkle(middle: Point, radius: F64) -> Path2D {
  shape = Path2D()
  shape.move_to(middle.x, middle.y - radius)
  for tip in [at(1.0, 0.0), at(0.0, 1.0), at(-1.0, 0.0), at(0.0, -1.0)] {
    shape.quadratic_curve_to(
      middle.x,
      middle.y,
      middle.x + tip.x * radius,
      middle.y + tip.y * radius,
    )
  }

  shape
}

pub fn dot(pen: Pen, x: F64, y: F64, radius: F64) {
  pen.begin_path()
  pen.arc(x, y, radius, 0, tau)
  pen.fill()
}

// A round patch of lamplight that fades to nothing at its edge.
pub fn glow(pen: Pen, x: F64, y: F64, radius: F64, strength: F64) -> CanvasGradient {
  gradient = pen.create_radial_gradient(x, y, 0, x, y, radius)
  gradient.add_color_stop(0, lamplight(strength))
  gradient.add_color_stop(0.4, lamplight(strength * 0.35))
  gradient.add_color_stop(1, lamplight(0.0))
  gradient
}
