import ./staging { deserted, ink_on, puddle }
import ./world { World }

test "a heap of ink levels out" {
  var world = deserted(puddle(0, 240.0, 4, 7))
  staging.run(edit world, 4)
  expect world.darkness.drops.all(drop => drop.y > 700.0)
}

test "ink runs down the stairs to the floor below" {
  var world = deserted(puddle(5, 188.0, 2, 4))
  staging.run(edit world, 4)
  expect ink_on(world, 5) == 0 and ink_on(world, 4) >= 6
}

test "a tower that's shut stays brim full" {
  var world = World(1)
  staging.run(edit world, 3)
  for room in tower.rooms {
    (x, y) = (room.area.middle_x(), room.area.top + 4.0)
    expect world.darkness.drops.any(drop => drop.is_within(8.0, x, y))
  }
}

test "deep ink spills from an open window" {
  var world = deserted(puddle(0, 12.0, 16, 8))
  world.windows.toggle(0)
  staging.run(edit world, 3)
  expect world.darkness.drops.size < 16 * 8 - 10
}

// Soot gathers right under a shut skylight, and settles there. Scrubbing leaves it wet and at rest.
test "a drop at rest under an open skylight doesn't hover there" {
  drop = Drop.at(each(80.0, 432.0), each(16.5, 23.5), quirk: each(0.002, 0.5))
    else panic("there's space under a skylight")
  var world = staging.staffed([drop], :cleaner, 8, 250.0)
  world.windows.set_all(true)
  expect staging.finishes_within(edit world, 600)
}
