import ./staging { crust, puddle, staffed }

test "a cleaner with nothing left to do takes the stairs to the ink" {
  dirty_floor = each(1, 6)
  var world = staffed(puddle(dirty_floor, 420.0, 3, 1, form: :dried), :cleaner, 4, 250.0)
  staging.run(edit world, 15)
  expect world.people[0].floor() == dirty_floor
}

test "a cleaner passes over a floor that a colleague already has" {
  survey = Survey(puddle(3, 240.0, 2, 1) + puddle(1, 240.0, 2, 1))
  var dice = Dice(1)
  expect next_post([Person(:cleaner, 4, 250.0)], 0, survey, edit dice) == 3
  expect next_post([Person(:cleaner, 4, 250.0), Person(:cleaner, 3, 250.0)], 0, survey, edit dice)
    == 1
}

test "everyone cheers once the tower is spotless" {
  var world = staffed([], each(person.Role.all), 4, 250.0)
  staging.run(edit world, 5)
  expect world.people[0].activity == :cheering
}

test "a cleaner passes nearer ink to reach the highest that has burned" {
  (has_burned, post) = each((true, 8), (false, 0))
  stains = crust(8, 240.0, 2, has_burned) + crust(5, 240.0, 2, has_burned)
  survey = Survey(stains + puddle(0, 240.0, 2, 1))
  var dice = Dice(1)
  expect next_post([Person(:cleaner, 0, 250.0)], 0, survey, edit dice) == post
}
