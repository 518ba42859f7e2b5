// What the cleaners and their supervisor decide to do.
import ./dice { Dice }
import ./drop { Drop }
import ./mop
import ./person { Person }
import ./survey { Survey }
import ./tower

const mopping_speed = 0.5

// This is the tick of a heave at which the mop comes up.
pub const heave_tick = 18

// There's a cleaner for each floor, and the supervisor comes last.
pub fn hire(edit dice: Dice) -> List<Person> {
  var crew = List.filled_by(tower.floor_count, floor => Person {
    role: :cleaner,
    x: [250.0, 420.0, 100.0][floor % 3] + dice.wobble(20.0),
    y: tower.floor_y(floor),
    facing: if dice.chance(0.5) { 1.0 } else { -1.0 },
  })

  crew.push(Person { role: :supervisor, x: 230.0, y: tower.floor_y(tower.top_floor) })
  crew
}

pub fn advance(edit crew: [Person], edit drops: [Drop], edit dice: Dice) {
  survey = Survey(drops)
  for edit person in crew {
    person.carry_on()
    nearby = survey.on(person.floor()).filter(index => (drops[index].x - person.x).abs() < 30.0)
    match person.activity {
      :walking => {
        if person.role == :cleaner { mop.push(person, edit drops, nearby) }
        step_forward(edit person, edit dice)
        risk_slipping(edit person, drops, nearby, edit dice)
      }
      :heaving if person.ticks == heave_tick => mop.heave(person, edit drops, nearby, edit dice)
      else => {}
    }
  }
}

fn step_forward(edit person: Person, edit dice: Dice) {
  if person.is_at_wall() {
    if person.role == :cleaner { person.begin(:heaving) } else { person.turn_round() }
  } else if person.is_at_shaft() {
    falls_short = dice.chance(0.15)
    person.launch(:leaping, person.facing * (if falls_short { 0.7 } else { 1.6 }), -2.6)
  } else {
    person.walk(mopping_speed)
  }
}

fn risk_slipping(edit person: Person, drops: [Drop], nearby: [Int], edit dice: Dice) {
  if person.activity != :walking { return }
  underfoot = nearby.first_where(index => is_underfoot(drops[index], person)) else return
  if dice.chance(0.0012 + 0.01 * drops[underfoot].thinness) { person.skid(1.5) }
}

fn is_underfoot(drop: Drop, person: Person) -> Bool {
  drop.form == :wet and drop.is_within(8.0, person.x, person.y)
}
