import ./staging { count, crust, deserted, hold, ink_on, puddle, try_placing }

test "a lamp sets a whole crust smoldering into soot, which settles upstairs" {
  var world = deserted(puddle(1, 212.0, 15, 1, form: :dried))
  hold(edit world, :lamp, 214.0, 620.0, 1)
  expect 0 < count(world, :smoldering) < 15

  staging.run(edit world, 6)
  expect count(world, :soot) == 15

  staging.run(edit world, 30)
  expect count(world, :dried) == 15 and ink_on(world, 0) + ink_on(world, 1) == 0
}

test "a lamp doesn't burn what's on the floor above" {
  var world = deserted(puddle(2, 240.0, 5, 1, form: :dried))
  hold(edit world, :lamp, 250.0, 590.0, 10)
  expect count(world, :dried) == 5
}

test "a lamp that's dropped in deep ink goes out" {
  var world = deserted(puddle(0, 212.0, 30, 8))
  hold(edit world, :lamp, 300.0, 710.0, 1)
  expect world.props.is_empty() and count(world, :smoldering) == 0
}

test "a long press drops one lamp, and many presses don't pile them up for ever" {
  var world = deserted([])
  hold(edit world, :lamp, -200.0, 0.0, 4)
  expect world.props.map(prop => prop.y) == [720.0]
  for _ in 0..100 { world.press(:lamp, 250.0, 700.0) }
  expect world.props.size == 16
}

test "a 17th lamp or peel removes the oldest of either" {
  var world = deserted([])
  places = List.filled_by(17, number => 220.0 + F64(number))
  for number, x in places {
    world.press(if number % 2 == 0 { :lamp } else { :peel }, x, 700.0)
  }

  expect world.props.map(prop => prop.x) == places[1..]
}

test "a lamp dries a shallow puddle, and then burns it" {
  var world = deserted(puddle(1, 240.0, 4, 1))
  hold(edit world, :lamp, 250.0, 620.0, 7)
  expect count(world, :soot) == 4
}

test "a lamp burns the stains that soot has left on the ceiling" {
  var world = deserted(puddle(8, 400.0, 3, 1, form: :soot))
  staging.run(edit world, 30)
  expect world.darkness.drops.all(drop => drop.form == :dried and drop.y < 12.0)

  hold(edit world, :lamp, 432.0, 80.0, 7)
  expect count(world, :soot) == 3
}

test "a lamp that's dropped on or under a stain burns it, wherever the stain is" (seed: Int) {
  var dice = Dice(seed)
  for floor in tower.floors {
    (x, boards) = (dice.between(0.0, tower.width), tower.floor_y(floor))
    stain = try_placing(:dried, x, boards - dice.between(0.0, tower.floor_height)) else continue

    // The lift shaft can't have one.
    if stain.form != :dried { continue }
    var world = deserted([stain], seed: seed)
    world.press(:lamp, x, dice.between(stain.y, boards))

    // A press that hits a window drops nothing.
    if world.props.is_empty() { continue }
    staging.run(edit world, 10)
    expect world.darkness.drops[0].form is :smoldering | :soot
  }
}

test "a lamp that's dropped just under the ceiling doesn't burn the floor above" {
  var world = deserted(puddle(2, 216.0, 10, 3, form: :dried))
  hold(edit world, :lamp, 250.0, 570.0, 10)
  expect count(world, :dried) == 30
}

test "a lamp isn't put out by deep ink on the floor above" {
  var world = deserted(puddle(2, 216.0, 10, 4))
  world.press(:lamp, 250.0, 570.0)
  for _ in 0..10 { world.advance() }
  expect world.props[0].is_working()
}

test "a new lamp burns the whole of a crust that has burned before, far beyond its own heat" {
  var world = deserted(crust(1, 12.0, 38, has_burned: true))
  hold(edit world, :lamp, 30.0, 620.0, 1)
  expect 0 < count(world, :smoldering) < 15

  staging.run(edit world, 11)
  expect count(world, :dried) == 0
}
