import ./staging { count, puddle, staffed }

test "wading puts ink on the supervisor's shoes, which he prints on the clean floor" {
  var world = staffed(puddle(0, 12.0, 5, 3), :supervisor, 0, 22.0)
  staging.run(edit world, 2)
  picked_up = count(world, :on_shoes)
  expect 1 <= picked_up <= 4

  staging.run(edit world, 9)
  expect count(world, :on_shoes) == 0
  furthest = world.darkness.drops.sorted_by(drop => -drop.x)[..picked_up]
  expect furthest.all(drop => drop.form == :dried and drop.y == 717.0)
}

test "the last drop in the tower doesn't stay on a cleaner's shoes" {
  var world = staffed(puddle(0, 100.0, 1, 1, form: :on_shoes), :cleaner, 0, 100.0)
  world.windows.set_all(true)
  staging.run(edit world, 30)
  expect world.darkness.drops.is_empty()
}
