test "one bump has a round shore" {
  var blots = Blots()
  blots.add(101.0, 203.0, 20.0, 1.0)
  [shore] = blots.shores(0.25) else panic("there should be one shore")

  // A bump is a quarter deep at 1/√2 of its radius.
  expect shore.all(point => (point - at(101.0, 203.0)).length().is_near(14.14, 0.3))
}

test "a ring of bumps has an outer shore and an inner one" {
  var blots = Blots()
  for step in 0..32 {
    place = at(200.0, 200.0) + brush.toward(F64(step) / 5.0) * 40.0
    blots.add(place.x, place.y, 11.0, 1.0)
  }

  expect blots.shores(0.5).size == 2
}

test "a bump that runs off the grid still has a closed shore" {
  var blots = Blots()
  blots.add(each(-margin, tower.width + margin), each(-margin, tower.height + margin), 40.0, 1.0)
  expect blots.shores(0.5).size == 1
}
