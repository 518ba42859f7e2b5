import ./staging { ink_on, puddle, staffed, try_placing }

test "a cleaner pushes a puddle down the stairs, onto the floor below" {
  var world = staffed(puddle(3, 100.0, 8, 1), :cleaner, 3, 60.0)
  staging.run(edit world, 7)
  expect ink_on(world, 3) == 0 and ink_on(world, 2) >= 6
}

test "a cleaner heaves a puddle out of the window, if it's open" {
  is_open = each(true, false)
  var world = staffed(puddle(0, 440.0, 5, 1), :cleaner, 0, 410.0)
  world.windows.set_all(is_open)
  staging.run(edit world, 5)
  expect world.darkness.drops.size == (if is_open { 0 } else { 5 })
}

test "the supervisor does no mopping" {
  var world = staffed(puddle(3, 100.0, 3, 1), :supervisor, 3, 60.0)
  staging.run(edit world, 5)
  expect ink_on(world, 3) == 3
}

test "people who finish together spread out to cheer" {
  var world = staging.deserted([])
  world.people = List.filled(3, Person(:cleaner, 0, 100.0))
  staging.run(edit world, 10)
  expect world.people.all(person => person.activity == :cheering)
  expect world.people[1].x > 130.0 and world.people[2].x > world.people[1].x + 30.0
}

fn is_thrown_out(drop: Drop, seed: Int) -> Bool {
  var world = staffed([drop], :cleaner, tower.floor_at(drop.y), 250.0)
  world.dice = Dice(seed)
  world.windows.set_all(true)
  staging.finishes_within(edit world, 600)
}

// The stains are on the tiles' edges, so they're flush with each wall, step, vent and shaft.
test "one cleaner can throw out a last stain from anywhere along any floor" {
  set_time_limit(300s)
  var stranded = List<(F64, F64)>(), tried = 0
  for floor in tower.floors {
    for column in 0..tower.columns {
      // That's on the boards, high on the wall, and inside the slab above.
      for height in [3.0, 60.0, 76.0] {
        stain = try_placing(:dried, F64(column) * 8.0, tower.floor_y(floor) - height) else continue
        tried += 1
        if not is_thrown_out(stain, tried) { stranded.push((stain.x, stain.y)) }
      }
    }
  }

  expect stranded.is_empty() and tried > 1000
}

// Whether one cleaner gets the drop off its floor in three minutes, by a window or a hole.
fn is_cleared(drop: Drop, window: Int, seed: Int) -> Bool {
  floor = tower.floor_at(drop.y)
  var world = staffed([drop], :cleaner, floor, [100.0, 250.0, 420.0][seed % 3])
  world.dice = Dice(seed)
  world.windows.toggle(window)
  for _ in 0..180 {
    staging.run(edit world, 1)
    if ink_on(world, floor) == 0 { return true }
  }

  false
}

// These floors are the lobby and one of each width.
test "no corner or ledge of a floor keeps its ink, with one of its windows open or neither" {
  set_time_limit(300s)
  var stranded = List<(Int, Int, F64)>(), tried = 0
  for floor in [0, 1, 4, 8] {
    for window in Set.of([0, tower.west_window(floor), tower.east_window(floor)]) {
      for column in 0..tower.columns {
        for offset in [0.0, 4.0, 7.99] {
          x = F64(column) * 8.0 + offset
          stain = try_placing(:dried, x, tower.floor_y(floor) - 3.0) else continue
          tried += 1
          if not is_cleared(stain, window, tried) { stranded.push((floor, window, stain.x)) }
        }
      }
    }
  }

  expect stranded == []
  expect tried > 1500
}

test "a puddle beside a floor's only open window goes out of it, and not downstairs" {
  (floor, side) = (each(tower.floors), each(0, 1))
  left = [90.0, 400.0][side]
  var world = staffed(puddle(floor, left, 3, 1), :cleaner, floor, left + each(-16.0, 32.0))
  world.people[0].facing = each(1.0, -1.0)
  world.windows.toggle([tower.west_window(floor), tower.east_window(floor)][side])
  expect staging.finishes_within(edit world, 60)
}

test "a cleaner takes a puddle back the other way when the player changes windows" {
  var world = staffed(puddle(0, 250.0, 3, 1), :cleaner, 0, 230.0)
  world.windows.toggle(1)
  staging.run(edit world, 3)
  expect world.darkness.drops.all(drop => drop.x > 300.0)

  for window in [0, 1] { world.windows.toggle(window) }
  staging.run(edit world, 9)
  expect world.darkness.drops.count(drop => drop.x < 250.0) == 3
}

test "with every window shut, the lobby is still mopped from end to end" {
  var world = staffed(puddle(0, 150.0, 1, 1) + puddle(0, 400.0, 1, 1), :cleaner, 0, 250.0)
  staging.run(edit world, 40)
  expect world.darkness.drops[0].x < 30.0 and world.darkness.drops[1].x > 480.0
}

test "one cleaner can throw out a last drop of any form" (seed: Int) {
  set_time_limit(120s)
  var dice = Dice(seed)
  for form in drop.Form.all {
    (x, y) = (dice.between(0.0, tower.width), dice.between(0.0, tower.height))
    last = try_placing(form, x, y, quirk: dice.roll()) else continue
    expect is_thrown_out(last, seed)
  }
}

test "someone who wades through ink skids on it sooner or later" {
  var world = staffed(puddle(0, 12.0, 60, 2), each(person.Role.all), 0, 250.0), has_skidded = false

  // The mop clears most of a cleaner's way, so they slip only every few minutes.
  for _ in 0..30 * 60 * 60 {
    world.advance()
    has_skidded = world.people[0].activity == :skidding
    if has_skidded { break }
  }

  expect has_skidded
}
