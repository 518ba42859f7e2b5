// Lets the person be until they're walking again, and lists what they did meanwhile.
fn play_out(edit person: Person) -> List<Activity> {
  var seen: List<Activity> = [person.activity]
  for _ in 0..600 {
    person.carry_on()
    expect has_room(person.x, person.y) and person.y <= 720.0
    if seen.last() != person.activity { seen.push(person.activity) }
  }

  seen
}

test "a skid ends in a pratfall, and then in getting up" {
  var person = Person { ..Person(:cleaner, 4, 60.0), facing: each(1.0, -1.0) }
  person.skid(1.6)
  expect play_out(edit person) == [:skidding, :tumbling, :sprawled, :rising, :walking]
  expect person.y == 400.0
}

test "someone who skids into the lift shaft ends up further down" {
  var person = Person(:cleaner, 8, 330.0)
  person.skid(1.6)
  expect play_out(edit person).last() == :walking
  expect person.y > 80.0
}

test "however someone is thrown, they're on their feet in ten seconds" (
  floor: Floor,
  along: u8,
  vx: i8,
  vy: i8,
) {
  var person = Person(:cleaner, floor, 70.0 + F64(along) * 1.45)
  person.launch(:tumbling, F64(vx) / 8.0, F64(vy) / 8.0)
  expect play_out(edit person).last() == :walking
  expect person.y == tower.floor_y(person.floor()) and not tower.is_over_shaft(person.x, person.y)
}
