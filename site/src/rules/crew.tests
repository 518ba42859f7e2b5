import ./staging { ink_on, puddle, staffed }

test "a cleaner pushes a puddle down the stairs, onto the floor below" {
  var world = staffed(puddle(3, 100.0, 8, 1), :cleaner, 3, 60.0)
  staging.run(edit world, 7)
  expect ink_on(world, 3) == 0 and ink_on(world, 2) >= 6
}

test "a cleaner heaves a puddle out of the window, if it's open" {
  is_open = each(true, false)
  var world = staffed(puddle(0, 440.0, 5, 1), :cleaner, 0, 410.0)
  world.windows.set_all(is_open)
  staging.run(edit world, 5)
  expect world.darkness.drops.size == (if is_open { 0 } else { 5 })
}

test "the supervisor does no mopping" {
  var world = staffed(puddle(3, 100.0, 3, 1), :supervisor, 3, 60.0)
  staging.run(edit world, 5)
  expect ink_on(world, 3) == 3
}

test "people who finish together spread out to cheer" {
  var world = staging.deserted([])
  world.people = List.filled(3, Person(:cleaner, 0, 100.0))
  staging.run(edit world, 10)
  expect world.people.all(person => person.activity == :cheering)
  expect world.people[1].x > 130.0 and world.people[2].x > world.people[1].x + 30.0
}
