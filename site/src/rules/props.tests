import ./staging { count, deserted, hold, puddle }

test "a lamp that's dropped in deep ink goes out" {
  var world = deserted(puddle(0, 212.0, 30, 8))
  hold(edit world, :lamp, 300.0, 710.0, 1)
  expect world.props.is_empty() and count(world, :smoldering) == 0
}

test "a long press drops one lamp, and many presses don't pile them up for ever" {
  var world = deserted([])
  hold(edit world, :lamp, -200.0, 0.0, 4)
  expect world.props.map(prop => prop.y) == [720.0]
  for _ in 0..100 { world.press(:lamp, 250.0, 700.0) }
  expect world.props.size == 16
}

test "a 17th lamp or peel removes the oldest of either" {
  var world = deserted([])
  places = List.filled_by(17, number => 220.0 + F64(number))
  for number, x in places {
    world.press(if number % 2 == 0 { :lamp } else { :peel }, x, 700.0)
  }

  expect world.props.map(prop => prop.x) == places[1..]
}

test "a lamp isn't put out by deep ink on the floor above" {
  var world = deserted(puddle(2, 216.0, 10, 4))
  world.press(:lamp, 250.0, 570.0)
  for _ in 0..10 { world.advance() }
  expect world.props[0].is_working()
}
