// What the cleaners and their supervisor decide to do.
import ./dice { Dice }
import ./drop { Drop }
import ./mop
import ./person { Person }
import ./survey { Survey }
import ./tower

const mopping_speed = 0.5

// This is the tick of a heave at which the mop comes up.
pub const heave_tick = 18

// There's a cleaner for each floor, and the supervisor comes last.
pub fn hire(edit dice: Dice) -> List<Person> {
  var crew = List.filled_by(tower.floor_count, floor => Person {
    role: :cleaner,
    x: [250.0, 420.0, 100.0][floor % 3] + dice.wobble(20.0),
    y: tower.floor_y(floor),
    facing: if dice.chance(0.5) { 1.0 } else { -1.0 },
  })

  crew.push(Person { role: :supervisor, x: 230.0, y: tower.floor_y(tower.top_floor) })
  crew
}

pub fn advance(edit crew: [Person], edit drops: [Drop], edit dice: Dice) {
  survey = Survey(drops)
  for edit person in crew {
    person.carry_on()
    nearby = survey.on(person.floor()).filter(index => (drops[index].x - person.x).abs() < 30.0)
    match person.activity {
      :walking => press_on(edit person, edit drops, nearby, edit dice)
      :scrubbing => mop.scrub(person, edit drops, nearby)
      :heaving if person.ticks == heave_tick => mop.heave(person, edit drops, nearby, edit dice)
      else => {}
    }
  }
}

fn press_on(edit person: Person, edit drops: [Drop], nearby: [Int], edit dice: Dice) {
  if person.role == :cleaner {
    if mop.next_stain_y(person, drops, nearby) is some(y) {
      person.scrubbing_y = y
      return person.begin(:scrubbing)
    }

    mop.push(person, edit drops, nearby)
  }

  if nearby.first_where(index => is_underfoot(drops[index], person)) is some(underfoot) {
    if dice.chance(0.002 + 0.01 * drops[underfoot].thinness) { return person.skid(1.5) }
  }

  step_forward(edit person, edit dice)
}

fn step_forward(edit person: Person, edit dice: Dice) {
  if person.is_at_wall() {
    if person.role == :cleaner { person.begin(:heaving) } else { person.turn_round() }
  } else if person.is_at_shaft() {
    falls_short = dice.chance(0.15)
    person.launch(:leaping, person.facing * (if falls_short { 0.7 } else { 1.6 }), -2.6)
  } else {
    person.walk(mopping_speed)
  }
}

fn is_underfoot(drop: Drop, person: Person) -> Bool {
  drop.form == :wet and drop.is_within(8.0, person.x, person.y)
}
