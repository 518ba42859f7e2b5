import ./staging { deserted, ink_on, puddle }

test "ink that falls down the shaft ends up on the floor where the lift is" {
  floor = each(0, 3, 5)
  var world = deserted(puddle(7, 342.0, 2, 2))
  world.lift = Lift(floor)
  staging.run(edit world, 4)
  expect ink_on(world, floor) == 4
}

test "so does a cleaner" {
  var world = staging.staffed([], :cleaner, 7, 345.0)
  world.lift = Lift(4)
  world.people[0].launch(:tumbling, 0.0, 0.0)
  staging.run(edit world, 4)
  expect world.people[0].y == tower.floor_y(4)
}

test "the lift travels, and stays in its shaft" {
  var world = deserted([]), visited = Set<Int>()
  for _ in 0..120 {
    staging.run(edit world, 1)
    expect 80.0 <= world.lift.y <= 720.0
    visited.add(tower.floor_at(world.lift.y))
  }

  expect visited.size >= 5
}
