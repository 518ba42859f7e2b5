import ./staging { deserted, ink_on, puddle }
import ./world { World }

test "a heap of ink levels out" {
  var world = deserted(puddle(0, 240.0, 4, 7))
  staging.run(edit world, 4)
  expect world.darkness.drops.all(drop => drop.y > 700.0)
}

test "ink runs down the stairs to the floor below" {
  var world = deserted(puddle(5, 188.0, 2, 4))
  staging.run(edit world, 4)
  expect ink_on(world, 5) == 0 and ink_on(world, 4) >= 6
}

test "a tower that's shut stays brim full" {
  var world = World(1)
  staging.run(edit world, 3)
  for room in tower.rooms {
    (x, y) = (room.area.middle_x(), room.area.top + 4.0)
    expect world.darkness.drops.any(drop => drop.is_within(8.0, x, y))
  }
}

test "deep ink spills from an open window" {
  var world = deserted(puddle(0, 12.0, 16, 8))
  world.windows.toggle(0)
  staging.run(edit world, 3)
  expect world.darkness.drops.size < 16 * 8 - 10
}

// Soot gathers right under a shut skylight, and settles there. Scrubbing leaves it wet and at rest.
test "a drop at rest under an open skylight doesn't hover there" {
  drop = Drop.at(each(80.0, 432.0), each(16.5, 23.5), quirk: each(0.002, 0.5))
    else panic("there's space under a skylight")
  var world = staging.staffed([drop], :cleaner, 8, 250.0)
  world.windows.set_all(true)
  expect staging.finishes_within(edit world, 600)
}

test "water seeps between floors only down or up the stairwell and the lift shaft" {
  (floor, watered) = (each(1..tower.floor_count), each(0, 1))
  for column in 0..tower.columns {
    (x, boards) = (tower.tile_middle(column), tower.floor_y(floor))
    above = Drop.at(x, boards - 3.0) else continue
    below = Drop.at(x, boards + 11.0) else continue
    var drops = [above, below]
    drops[watered].thinness = 1.0
    jostle(edit drops)
    expect (drops[1 - watered].thinness > 0.0) == (184.0 < x < 208.0 or 336.0 < x < 376.0)
  }
}
