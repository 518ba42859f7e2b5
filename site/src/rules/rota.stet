// Who works on which floor, and how they get there.
import ./dice { Dice }
import ./person { Person }
import ./survey { Survey }
import ./tower { Floor }

// A cleaner will climb this many extra floors to have one to themselves.
const cost_of_company = 4

// And this many to get to the highest ink that has burned. A fire carries most of the ink upstairs,
// and if the crew came to that last, they'd have every floor below it to do again.
const pull_of_burnt_ink = tower.floor_count

// The nearest floor that needs a cleaner, or their present post if none does.
pub fn next_post(crew: [Person], number: Int, survey: Survey, edit dice: Dice) -> Floor {
  person = crew[number]
  if person.role == :supervisor { return floor_to_inspect(person, survey, edit dice) }

  best = tower.floors.filter(floor => not survey.on(floor).is_empty()).min_by(floor => {
    posted = crew.count(other => other.role == :cleaner and other.post == floor)
    company = if person.post == floor { posted - 1 } else { posted }
    pull = if survey.top_of_burnt_ink == floor { pull_of_burnt_ink } else { 0 }
    (floor - person.floor()).abs() + cost_of_company * company - pull
  })

  best else person.post
}

// The supervisor likes a floor that's nearby and has just been finished.
fn floor_to_inspect(supervisor: Person, survey: Survey, edit dice: Dice) -> Floor {
  var best = supervisor.post, best_appeal = F64.min_value()
  for floor in tower.floors {
    shine = if survey.on(floor).is_empty() { 3.0 } else { 0.0 }
    appeal = shine + dice.wobble(3.0) - F64((floor - supervisor.floor()).abs())
    if appeal > best_appeal { (best, best_appeal) = (floor, appeal) }
  }

  best
}

// Turns toward the flight that leads to the person's post, and takes it once they're there.
pub fn head_for_post(edit person: Person) {
  is_going_up = person.post > person.floor()
  first_step = if is_going_up { tower.stairs_left } else { tower.stairs_right }
  if (first_step - person.x).abs() < 2.0 {
    person.take_stairs(is_going_up)
  } else if person.distance_ahead(first_step) < 0.0 {
    person.turn_round()
  }
}
