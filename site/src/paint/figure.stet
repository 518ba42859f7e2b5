// Paints a member of the crew in a few strokes.
import browser
import ../rules/person { Person }
import ./brush { Pen, Point, at, white }
import ./pose { Pose, hip }
import ./sketch { Sketch }

pub fn paint(pen: Pen, person: Person) {
  stance = pose.of(person)
  var figure = Sketch()
  add_legs(edit figure, stance)
  match person.role {
    :cleaner => add_cleaner(edit figure, stance)
    :supervisor => add_supervisor(edit figure, stance)
  }

  for hand in stance.hands {
    figure.stroke(stance.neck + at(-1.0, 1.5), hand, 3.2, bend: -4.0)
  }

  pen.save()
  pen.translate(person.x, person.y + hip.y + stance.sink)
  pen.scale(person.facing, 1)
  pen.rotate(stance.turn)
  pen.translate(0, -hip.y)
  figure.paint(pen)
  pen.restore()
  if person.activity == :sprawled { paint_stars(pen, person) }
}

// A cleaner has a smock, an apron, a red cap and a mop.
fn add_cleaner(edit figure: Sketch, stance: Pose) {
  head = head_of(stance)
  figure.stroke(hip + at(0.0, 3.0), head, 10.0, bend: 2.0)
  figure.stroke(hip + at(2.5, 4.0), stance.neck, 5.5, bend: -1.0, color: white)
  add_face(edit figure, head)
  figure.stroke(head + at(-6.0, -1.0), head + at(9.0, -3.0), 4.6, bend: 5.0, color: brush.vermilion)
  add_mop(edit figure, stance)
}

// The supervisor has a paunch, a shirt and tie, a bowler hat, a mustache and a clipboard.
fn add_supervisor(edit figure: Sketch, stance: Pose) {
  (head, paunch, hand) = (head_of(stance), hip + at(1.0, -5.0), stance.hands[1])
  figure.dot(paunch, 8.5)
  figure.stroke(stance.neck, paunch + at(5.0, 6.0), 6.0, bend: 6.0, color: white)
  figure.stroke(paunch + at(6.0, 3.0), stance.neck, 2.8, bend: -4.0, color: brush.blue)
  figure.dot(head + at(-0.5, -5.5), 4.8)
  add_face(edit figure, head)
  figure.stroke(head + at(-8.0, -4.0), head + at(8.5, -4.5), 2.8, bend: -2.0)
  figure.stroke(head + at(0.5, 2.5), head + at(8.0, 3.5), 2.4, bend: 2.0)
  figure.bar(hand + at(0.0, 3.0), hand + at(4.0, -8.0), 8.0, color: brush.wood)
  figure.bar(hand + at(0.5, 1.8), hand + at(3.4, -6.0), 5.5, color: white)
}

fn head_of(stance: Pose) -> Point { stance.neck + at(stance.neck.x * 0.2, -4.5) }

// The nose is always in the air.
fn add_face(edit figure: Sketch, head: Point) {
  figure.stroke(head + at(3.0, 0.5), head + at(8.0, -0.5), 2.4)
  figure.dot(head, 5.2)
  figure.dot(head + at(0.4, 0.0), 4.1, color: white)
  figure.dot(head + at(2.2, 0.0), 0.8)
}

fn add_legs(edit figure: Sketch, stance: Pose) {
  for foot in stance.feet {
    figure.stroke(hip - at(0.0, 2.0), foot, 4.4, bend: 3.0)
    figure.stroke(foot + at(-1.5, -1.3), foot + at(6.0, -2.0), 3.0)
  }
}

fn add_mop(edit figure: Sketch, stance: Pose) {
  shaft = stance.mop_head - stance.hands[1]
  along = shaft.direction()
  socket = stance.mop_head - along * 4.0
  figure.bar(socket - along * max(shaft.length() + 6.0, 27.0), socket, 1.6, color: brush.wood)
  for strand in [-2.0, -1.0, 0.0, 1.0, 2.0] {
    tip = stance.mop_head + at(strand * 3.4, 3.0)
    figure.stroke(socket, tip, 2.6, bend: strand * 1.5, color: "#55565e")
  }
}

fn paint_stars(pen: Pen, person: Person) {
  pen.fill_style = brush.amber
  for star in 0..3 {
    orbit = brush.toward(F64(person.ticks) * 0.15 + F64(star) * 2.1)
    place = at(person.x - person.facing * 18.0 + orbit.x * 9.0, person.y - 17.0 + orbit.y * 3.0)
    pen.fill(brush.sparkle(place, 4.0))
  }
}
