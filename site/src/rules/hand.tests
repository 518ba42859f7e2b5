import ./dice { Dice }
import ./staging { deserted, hold, puddle, staffed }
import ./tower { Area }

test "the glove carries a cleaner to another floor, where they get up" {
  var world = staffed([], :cleaner, 1, 250.0)
  world.press(:glove, 250.0, 620.0)
  world.move_hand(420.0, 180.0)
  staging.run(edit world, 1)
  expect world.people[0].activity == :dangling

  world.release()
  staging.run(edit world, 4)
  cleaner = world.people[0]
  expect cleaner.y == 240.0 and cleaner.x.is_near(420.0, 1.0) and cleaner.activity.can_trip
}

test "wherever someone is flung, they end up on their feet in the tower" (
  x: i16,
  y: i16,
  ticks: u8,
) {
  var world = staffed([], :supervisor, 4, 250.0)
  world.press(:glove, 250.0, 380.0)
  world.move_hand(F64(x % 1000), F64(y % 1000))
  for _ in 0..ticks % 30 { world.advance() }
  world.release()
  staging.run(edit world, 12)
  supervisor = world.people[0]
  inside = tower.interior(supervisor.floor())
  expect supervisor.activity == :cheering and supervisor.y == inside.bottom
  expect inside.left < supervisor.x < inside.right
}

test "a second press lets go of whoever the first picked up" {
  var world = staffed([], :cleaner, 1, 250.0)
  world.press(:glove, 250.0, 620.0)
  world.press(:water, 100.0, 100.0)
  expect world.people[0].activity == :tumbling
}

test "an empty glove sweeps ink along" {
  var world = deserted(puddle(0, 100.0, 3, 1))
  world.press(:glove, 80.0, 712.0)
  for step in 0..60 {
    world.move_hand(80.0 + 3.0 * F64(step), 712.0)
    world.advance()
  }

  expect world.darkness.drops.all(drop => drop.x > 180.0)
}

test "a banana peel fells the first person to tread on it" {
  var world = staffed(puddle(0, 480.0, 1, 1), :supervisor, 0, 250.0)
  hold(edit world, :peel, 270.0, 715.0, 1)
  expect world.people[0].activity == :skidding
  staging.run(edit world, 1)
  expect world.props.is_empty()
}

test "night is poured back from the sky, but only where there's space for it" {
  var world = deserted([])
  hold(edit world, :night, -200.0, 680.0, 1)
  expect world.darkness.drops.is_empty()
  hold(edit world, :night, 250.0, 680.0, 1)
  expect world.darkness.drops.size == 61 and world.darkness.sky.settled == 4663 - 61
}

test "a click on someone's legs doesn't push them through the floor" {
  var world = staffed([], :cleaner, 3, 250.0)
  world.press(:glove, 250.0, 475.0)
  world.release()
  staging.run(edit world, 4)
  expect world.people[0].y == 480.0
}

test "someone who's set down lands in the room that the glove is in" (seed: Int) {
  var dice = Dice(seed)
  for number, room in tower.rooms {
    Area { left, top, right, bottom } = room.area
    var world = staffed([], :cleaner, 1, 250.0)
    world.press(:glove, 250.0, 620.0)
    world.move_hand(dice.between(left + 1.0, right - 1.0), dice.between(top, bottom))
    staging.run(edit world, 1)
    world.release()
    staging.run(edit world, 1)
    cleaner = world.people[0]
    expect tower.room_at(cleaner.x, cleaner.y) == number and cleaner.y == bottom
  }
}

test "the glove picks up the cleaner that it's on, and not the supervisor beside them" {
  var world = staffed([], :cleaner, 3, 250.0)
  world.people.push(Person(:supervisor, 3, 274.0))
  world.press(:glove, 250.0, 460.0)
  expect world.people.map(person => person.activity) == [:dangling, :walking]
}

test "the glove picks up just the nearest person in a crowd, if anyone is in reach" (seed: Int) {
  var dice = Dice(seed), world = deserted([])
  world.people = List.filled_by(5, _ => Person(:cleaner, 3, dice.between(200.0, 320.0)))
  (x, y) = (dice.between(200.0, 320.0), dice.between(430.0, 490.0))

  // That's measured to the chest.
  distances = world.people.map(person => (person.x - x).hypot(462.0 - y))
  world.press(:glove, x, y)
  for number, distance in distances {
    is_nearest = distances.all(other => distance <= other)
    expect (world.people[number].activity == :dangling) == (is_nearest and distance < 26.0)
  }
}
