// What the cleaners and their supervisor decide to do.
import ./course
import ./dice { Dice }
import ./drop { Drop }
import ./mop
import ./person { Person }
import ./rota
import ./survey { Survey }
import ./tower
import ./tracks
import ./wax
import ./windows { Windows }

const mopping_speed = 0.45
const hurrying_speed = 0.9

// The first is for each tick in neat ink, and the second for each leap over the lift shaft.
const chance_of_slipping = 0.0012
const chance_of_falling_short = 0.08

// This is the tick of a heave at which the mop comes up.
pub const heave_tick = 18

// There's a cleaner for each floor, and the supervisor comes last.
pub fn hire(edit dice: Dice) -> List<Person> {
  var crew = List<Person>()
  for floor in tower.floors {
    var cleaner = Person(:cleaner, floor, [250.0, 420.0, 100.0][floor % 3] + dice.wobble(20.0))
    if dice.chance(0.5) { cleaner.turn_round() }
    crew.push(cleaner)
  }

  crew.push(Person(:supervisor, tower.top_floor, 230.0))
  crew
}

// Lines everyone up in the lobby's middle room.
pub fn gather_in_lobby(edit crew: [Person]) {
  for number in 0..crew.size {
    crew[number] = Person(crew[number].role, 0, tower.stairs_right + 12.0 * F64(number + 1))
    if number % 2 == 0 { crew[number].turn_round() }
  }
}

pub fn advance(edit crew: [Person], edit drops: [Drop], windows: Windows, edit dice: Dice) {
  claim every number, earlier in old crew { crew[number].is_recovering_from(earlier) }
  claim every index, was in old drops { drops[index].is_not_relit(was) }

  survey = Survey(drops)
  for number in 0..crew.size {
    invariant every other, earlier in old crew {
      if other < number {
        crew[other].is_recovering_from(earlier)
      } else {
        identical(crew[other], earlier)
      }
    }

    if is_between_jobs(crew[number]) {
      crew[number].post = rota.next_post(crew, number, survey, edit dice)
    }

    can_celebrate = drops.is_empty() and has_space_to_jump(crew, number)
    edit person = crew[number]
    person.carry_on()
    if person.activity == :walking and can_celebrate { person.begin(:cheering) }
    if person.activity == :walking { choose_course(edit person, drops, survey) }
    person.is_going_back = person.role == :cleaner and not course.leads_out(person, windows)
    nearby = survey.on(person.floor()).filter(index => (drops[index].x - person.x).abs() < 30.0)
    carried = survey.carried_by(number, drops)
    tracks.tread(person, number, edit drops, nearby, carried)
    wax.stick_to(edit person, number, edit drops, nearby, carried)
    match person.activity {
      :walking => press_on(edit person, edit drops, nearby, edit dice)
      :scrubbing => mop.scrub(person, edit drops, nearby)
      :heaving if person.ticks == heave_tick => mop.heave(person, edit drops, nearby, edit dice)
      else => {}
    }
  }
}

fn is_between_jobs(person: Person) -> Bool {
  person.activity is :heaving | :admiring | :rising and person.activity.lasts == person.ticks + 1
}

// They all finish at the same puddle, so each walks on until they're clear of those before them.
fn has_space_to_jump(crew: [Person], number: Int) -> Bool {
  person = crew[number]
  crew[..number].all(other => other.floor() != person.floor() or (other.x - person.x).abs() > 34.0)
}

fn choose_course(edit person: Person, drops: [Drop], survey: Survey) {
  if drops.is_empty() { return }
  if person.floor() != person.post { return rota.head_for_post(edit person) }
  if person.role == :supervisor { return }

  work = survey.on(person.floor())
  if work.is_empty() { return person.begin(:admiring) }
  if not work.any(index => person.distance_ahead(drops[index].x) > -2.0) { person.turn_round() }
}

fn press_on(edit person: Person, edit drops: [Drop], nearby: [Int], edit dice: Dice) {
  if person.role == :cleaner {
    if mop.next_stain_y(person, drops, nearby) is some(y) {
      person.scrubbing_y = y
      return person.begin(:scrubbing)
    }

    if not person.is_going_back {
      mop.push(person, edit drops, nearby)
    } else if person.is_at_shaft() and mop.has_ink_ahead(person, drops, nearby) {
      // There's nowhere to stand behind ink that's on the brink.
      return person.begin(:heaving)
    }
  }

  if nearby.first_where(index => person.is_standing_in(drops[index])) is some(underfoot) {
    if dice.chance(chance_of_slipping * (1.0 + 8.0 * drops[underfoot].thinness)) {
      return person.skid(1.5)
    }
  }

  step_forward(edit person, edit dice)
}

fn step_forward(edit person: Person, edit dice: Dice) {
  if person.is_at_wall() {
    if person.role == :cleaner { return person.begin(:heaving) }
    person.turn_round()
    person.begin(:admiring)
  } else if person.is_at_shaft() {
    falls_short = dice.chance(chance_of_falling_short)
    person.launch(:leaping, person.facing * (if falls_short { 0.7 } else { 1.6 }), -2.6)
  } else {
    is_mopping = person.floor() == person.post and not person.is_going_back
    person.walk(if is_mopping { mopping_speed } else { hurrying_speed })
  }
}
