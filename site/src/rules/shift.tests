import ./staging { count, ink_on, puddle }

test "Bubble Bath floods the lobby, and leaves the rest of the dark in the sky" {
  world = Shift.bubble_bath.first_world()

  // That is six rows of 62 tiles, less three steps.
  expect count(world, :wet) == 369 and ink_on(world, 0) == 369
  expect world.darkness.sky.settled == 4663 - 369
}

test "Last Tuesday has stains in every room of the top three floors, and no other ink" {
  world = Shift.last_tuesday.first_world()
  expect count(world, :dried) == world.darkness.drops.size
  expect [6, 7, 8].sum(floor => ink_on(world, floor)) == world.darkness.drops.size
  expect light.ink_by_room(world.darkness.drops)[18..].all(ink => ink > 20)
}

test "Rush Job is full, and Lights Out is spotless" {
  expect count(Shift.rush_job.first_world(), :wet) == 4663
  expect Shift.lights_out.first_world().darkness.sky.settled == 4663
}

test "each shift has just the supplies and the windows that its job names" {
  (shift, tools, open): (Shift, List<Tool>, Int) = each(
    (:bubble_bath, [:soap], 2),
    (:last_tuesday, [:lamp], 2),
    (:rush_job, [:water, :glove], 20),
    (:lights_out, [:wax, :peel, :night], 20),
  )

  var world = shift.first_world()
  expect Tool.all.filter(tool => world.cupboard.has(tool)) == tools
    and tools.has(shift.first_tool())
  expect world.people.size == 10 and not world.windows.is_open.has(true)
  world.windows.set_all(true)
  expect world.windows.is_open.count(is_open => is_open) == open
}

test "Lights Out wants ink in each marked room and no other, and doesn't mind the stairs" {
  marked = puddle(1, 100.0, 1, 1) + puddle(3, 420.0, 1, 1) + puddle(5, 250.0, 1, 1)
  expect Shift.lights_out.is_met_by(Darkness(marked))
  expect Shift.lights_out.is_met_by(Darkness(marked + puddle(2, 150.0, 1, 1)))
  expect not Shift.lights_out.is_met_by(Darkness(marked[1..]))
  expect not Shift.lights_out.is_met_by(Darkness(marked + puddle(8, 420.0, 1, 1)))
}
