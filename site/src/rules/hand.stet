// What the player is doing, from a press until it's let go.
import ./drop { Drop }
import ./person { Person }
import ./props
import ./supplies { Supply }

pub table Tool | pours: Supply? | drops: props.Kind? {
  water        | :water         | none
  soap         | :soap          | none
  wax          | :wax           | none
  lamp         | none           | :lamp
  glove        | none           | none
  peel         | none           | :peel
  night        | none           | none
}

pub fn Tool.is_poured(self) -> Bool { @pours is not none or self == :night }

const glove_reach = 26.0

// `vx` and `vy` are smoothed over a few ticks, since a pointer moves in fits. `holding` is the
// number of the person who has been picked up.
pub data Hand { tool: Tool, x: F64, y: F64, vx: F64 = 0.0, vy: F64 = 0.0, holding: Int? = none }

const smoothing = 0.25

pub fn Hand.move_to(edit self, x: F64, y: F64) {
  @vx += (x - @x) * smoothing
  @vy += (y - @y) * smoothing
  (@x, @y) = (x, y)
}

pub fn Hand.grab(edit self, edit people: [Person]) {
  var nearest = glove_reach
  for number, person in people {
    distance = (person.x - @x).hypot(person.y - 18.0 - @y)
    if distance < nearest { (@holding, nearest) = (number, distance) }
  }

  if @holding is some(number) { people[number].begin(:dangling) }
}

pub fn Hand.use_glove(edit self, edit people: [Person], edit drops: [Drop]) {
  if @holding is some(number) { people[number].dangle_from(@x, @y) } else { @sweep(edit drops) }
  @vx *= 1.0 - smoothing
  @vy *= 1.0 - smoothing
}

fn Hand.sweep(self, edit drops: [Drop]) {
  for edit drop in drops {
    if drop.is_within(glove_reach, @x, @y) {
      drop.push((@vx - drop.vx) * 0.5, (@vy - drop.vy) * 0.5)
    }
  }
}

pub fn Hand.let_go(self, edit people: [Person]) {
  if @holding is some(number) { people[number].toss(@vx, @vy) }
}
