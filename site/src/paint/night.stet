// The sky. Each drop that leaves the tower becomes one brushstroke, and its place depends only on
// how many left before it. So the night gathers from the top down, and can be painted again at any
// size from just its count.
import browser
import ../rules/darkness
import ../rules/dice { Dice }
import ../rules/sky { Sky, Wisp }
import ../rules/tower { Area }
import ./brush { Pen, Point, at }

// How many strokes deep the night is, once all of it is out.
const coats = 13.0

// Where the stroke with this number lands. The strokes sweep from side to side, as a hand would.
fn berth(number: Int, view: Area) -> Point {
  var dice = Dice(number)
  progress = F64(number) / F64(darkness.total)
  sweep = ((progress * 17.0 + 1.1).floor_mod(2.0) - 1.0).abs()
  across = sweep * 1.14 - 0.07 + dice.wobble(0.05)
  down = (progress * (0.7 + 0.26 * progress) + dice.wobble(0.1) + dice.wobble(0.1)).abs() - 0.03
  at(view.left + across * view.width(), view.top + down * view.height())
}

fn stroke_length(view: Area) -> F64 {
  (view.width() * view.height() * coats * 9.0 / F64(darkness.total)).sqrt()
}

fn moon(view: Area) -> Point {
  at(min(view.right - 70.0, 680.0), view.top + 40.0 + view.width() / 18.0)
}

// The wind blows across the sky in waves, and curls round the moon.
fn wind(point: Point, view: Area) -> Point {
  wave = 0.42 * (point.x / 150.0 + point.y / 110.0).sin()
    + 0.2 * (point.x / 67.0 - point.y / 190.0).sin()
  from_moon = point - moon(view)
  distance = max(from_moon.length(), 1.0)
  around = at(-from_moon.y, from_moon.x) / distance
  curl = (1.5 - distance / 170.0).clamp(0.0, 1.0)
  (around * curl + brush.toward(wave) * (1.0 - curl)).direction()
}

// A wash, with a darker streak where the bristles were loaded.
pub fn paint_stroke(pen: Pen, number: Int, view: Area) {
  var dice = Dice(-number)
  middle = berth(number, view)
  length = stroke_length(view) * dice.between(0.7, 1.3)
  heading = wind(middle, view)
  from = middle + downwind(middle, -heading, length / 2.0, view)
  to = middle + downwind(middle, heading, length / 2.0, view)
  via = middle * 2.0 - (from + to) / 2.0

  pen.fill_style = "rgb(19 23 42 / {dice.between(0.12, 0.38)})"
  brush.curve(pen, from, via, to, length / 6.5)
  shift = at(dice.wobble(8.0), dice.wobble(length / 14.0))
  pen.fill_style = "rgb(2 2 6 / {dice.between(0.1, 0.45)})"
  brush.curve(pen, from + shift, via + shift, to + shift, dice.between(1.0, 5.0))
}

// A step that follows the wind's line, in whichever direction is nearer to `heading`.
fn downwind(from: Point, heading: Point, distance: F64, view: Area) -> Point {
  ahead = wind(from + heading * (distance / 2.0), view)
  ahead * distance.copysign(ahead.x * heading.x + ahead.y * heading.y)
}

// The moon and the stars are bare paper, so they only show once there's night around them.
pub fn paint_bare_paper(pen: Pen, view: Area) {
  var dice = Dice(3)
  pen.fill_style = brush.paper
  for star in 0..(view.width() / 9.0).to_int_clamped(0, 500) {
    x = dice.between(view.left, view.right)
    y = view.top + view.height() * 0.75 * dice.roll() * dice.between(0.4, 1.0)
    brush.dot(pen, x, y, dice.between(0.5, 1.5))
    if star % 11 == 0 { pen.fill(brush.sparkle(at(x, y), dice.between(5.0, 9.0))) }
  }

  Point { x, y } = moon(view)
  brush.dot(pen, x, y, 36.0)
  pen.global_alpha = 0.07
  for radius in [40.0, 49.0, 62.0] {
    brush.dot(pen, x + dice.wobble(2.0), y + dice.wobble(2.0), radius)
  }

  pen.global_alpha = 1
}

// Where a wisp is at this age. It pours from its window and sags, and then the wind takes it.
pub fn wisp_place(wisp: Wisp, age: F64, view: Area) -> Point {
  start = at(wisp.x, wisp.y)
  outward = at(wisp.facing.x, wisp.facing.y)
  spread = F64(wisp.number % 7) / 7.0
  t = age / F64(sky.flight_ticks)
  sway = (t * 8.0 + wisp.y / 200.0).sin() * t
  poured = start
    + outward * ((440.0 + 70.0 * spread) * t * (1.0 - 0.2 * t))
    + at(sway * 30.0, wisp.facing.x.abs() * 2000.0 * t * t * (0.55 - t) * (1.0 - t))
  caught = t.powi(4) * (5.0 - 4.0 * t)
  poured * (1.0 - caught) + berth(wisp.number, view) * caught
}

pub fn paint_wisps(pen: Pen, outdoors: Sky, view: Area) {
  for wisp in outdoors.wisps {
    age = F64(wisp.age)
    flown = age / F64(sky.flight_ticks)
    head = wisp_place(wisp, age, view)
    tail = wisp_place(wisp, age * 0.88, view)
    belly = wisp_place(wisp, age * 0.94, view) * 2.0 - (head + tail) / 2.0
    pen.global_alpha = 0.95 - 0.75 * flown
    pen.fill_style = brush.ink
    brush.leaf(pen, tail, belly, head, 2.5 + 5.0 * flown)
  }

  pen.global_alpha = 1
}
