import ./staging { count, deserted, hold, ink_on, puddle, staffed }

test "wax glues ink where it is, even in the lift shaft, until it wears off" {
  var world = deserted(puddle(7, 352.0, 1, 1))
  hold(edit world, :wax, 352.0, 156.0, 1)
  staging.run(edit world, 25)
  expect count(world, :glued) == 1 and ink_on(world, 6) == 1

  staging.run(edit world, 25)
  expect count(world, :glued) == 0 and world.darkness.drops.size == 1
}

test "wax glues ink to the supervisor, and water washes it off" {
  var world = staffed(puddle(3, 240.0, 5, 1), :supervisor, 3, 250.0)
  hold(edit world, :wax, 256.0, 465.0, 2)
  expect count(world, :on_clothes) >= 2 and world.people[0].activity == :stuck

  hold(edit world, :water, world.people[0].x, 425.0, 2)
  expect count(world, :on_clothes) == 0
}

test "a supervisor who's glued down pulls free, and takes the ink with him" {
  var world = staffed(puddle(0, 250.0, 1, 1, form: :glued), :supervisor, 0, 250.0)
  staging.run(edit world, 9)
  supervisor = world.people[0]
  expect supervisor.activity == :walking and supervisor.x > 280.0
  expect world.darkness.drops[0].is_within(20.0, supervisor.x, supervisor.y - 20.0)
}

test "wax wears off within 45 seconds, even if it's picked up on someone's clothes near the end" {
  var world = deserted([staging.placed(:tacky, 250.0, 716.5, quirk: each(0.0, 0.999))])
  staging.run(edit world, 28)
  expect count(world, :glued) == 1

  is_picked_up = each(false, true)
  if is_picked_up { world.people.push(Person(:supervisor, 0, 250.0)) }
  staging.run(edit world, 1)
  expect count(world, if is_picked_up { :on_clothes } else { :glued }) == 1

  staging.run(edit world, 16)
  expect count(world, :glued) + count(world, :on_clothes) == 0
}

test "waxed ink dams a puddle" {
  has_dam = each(true, false)
  dam = puddle(0, 60.0, if has_dam { 3 } else { 0 }, 6, form: :glued)
  var world = deserted(puddle(0, 12.0, 5, 3) + dam)
  staging.run(edit world, 10)
  expect world.darkness.drops.any(drop => drop.x > 85.0) == not has_dam
}
