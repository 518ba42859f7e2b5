import ./staging { ink_on, puddle, staffed }

test "a cleaner pushes a puddle down the stairs, onto the floor below" {
  var world = staffed(puddle(3, 100.0, 8, 1), :cleaner, 3, 60.0)
  staging.run(edit world, 7)
  expect ink_on(world, 3) == 0 and ink_on(world, 2) >= 6
}

test "a cleaner heaves a puddle out of the window, if it's open" {
  is_open = each(true, false)
  var world = staffed(puddle(0, 440.0, 5, 1), :cleaner, 0, 410.0)
  world.windows.set_all(is_open)
  staging.run(edit world, 5)
  expect world.darkness.drops.size == (if is_open { 0 } else { 5 })
}

test "the supervisor does no mopping" {
  var world = staffed(puddle(3, 100.0, 3, 1), :supervisor, 3, 60.0)
  staging.run(edit world, 5)
  expect ink_on(world, 3) == 3
}

test "people who finish together spread out to cheer" {
  var world = staging.deserted([])
  world.people = List.filled(3, Person(:cleaner, 0, 100.0))
  staging.run(edit world, 10)
  expect world.people.all(person => person.activity == :cheering)
  expect world.people[1].x > 130.0 and world.people[2].x > world.people[1].x + 30.0
}

fn is_thrown_out(drop: Drop, seed: Int) -> Bool {
  var world = staffed([drop], :cleaner, tower.floor_at(drop.y), 250.0)
  world.dice = Dice(seed)
  world.windows.set_all(true)
  staging.finishes_within(edit world, 600)
}

// The stains are on the tiles' edges, so they're flush with each wall, step, vent and shaft.
test "one cleaner can throw out a last stain from anywhere along any floor" {
  set_time_limit(300s)
  var stranded = List<(F64, F64)>(), tried = 0
  for floor in tower.floors {
    for column in 0..tower.columns {
      // That's on the boards, high on the wall, and inside the slab above.
      for height in [3.0, 60.0, 76.0] {
        var stain = Drop.at(F64(column) * 8.0, tower.floor_y(floor) - height) else continue
        stain.become(:dried)
        tried += 1
        if not is_thrown_out(stain, tried) { stranded.push((stain.x, stain.y)) }
      }
    }
  }

  expect stranded.is_empty() and tried > 1000
}

test "one cleaner can throw out a last drop of any form" (seed: Int) {
  set_time_limit(120s)
  var dice = Dice(seed)
  for form in drop.Form.all {
    (x, y) = (dice.between(0.0, tower.width), dice.between(0.0, tower.height))
    var last = Drop.at(x, y, quirk: dice.roll()) else continue
    last.become(form)
    expect is_thrown_out(last, seed)
  }
}

test "someone who wades through ink skids on it sooner or later" {
  var world = staffed(puddle(0, 12.0, 60, 2), each(person.Role.all), 0, 250.0), has_skidded = false

  // The mop clears most of a cleaner's way, so they slip only every few minutes.
  for _ in 0..30 * 60 * 60 {
    world.advance()
    has_skidded = world.people[0].activity == :skidding
    if has_skidded { break }
  }

  expect has_skidded
}
