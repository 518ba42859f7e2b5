import ./staging { count, deserted, hold, ink_on, puddle }

test "soap raises ink into foam, which climbs the vent and bursts" {
  left = each(30.0, 240.0, 450.0)
  var world = deserted(puddle(0, left, 3, 1))
  hold(edit world, :soap, left + 8.0, 700.0, 1)
  expect count(world, :foam) == 3

  staging.run(edit world, 7)
  expect ink_on(world, 0) == 0

  staging.run(edit world, 17)
  expect count(world, :foam) == 0 and world.darkness.drops.size == 3
}

test "foam on the top floor leaves by a skylight, if one is open" {
  is_open = each(true, false)
  var world = deserted(puddle(8, 100.0, 3, 1, form: :foam))
  if is_open { world.windows.toggle(18) }
  staging.run(edit world, 6)
  expect world.darkness.drops.size == (if is_open { 0 } else { 3 })
}
