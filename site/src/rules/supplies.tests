import ./hand { Tool }
import ./staging { count, deserted, hold, placed, puddle }
import ./world { World }

fn front_of(world: World) -> F64 { world.darkness.drops.map(drop => drop.x).max() else 0.0 }

test "watered ink runs further than neat ink does in the same time" {
  var neat = deserted(puddle(0, 12.0, 5, 6))

  // The heap slumps first, since its front would outrun the water otherwise.
  staging.run(edit neat, 1)
  start = front_of(neat)
  var watered = copy neat
  staging.run(edit neat, 2)
  hold(edit watered, :water, 90.0, 690.0, 2)
  expect front_of(watered) - start > (front_of(neat) - start) * 2.0
  expect watered.darkness.drops.size == 30
}

test "water wets ink of any form" {
  var world = deserted(puddle(0, 250.0, 1, 1, form: each(Form.dried, Form.glued)))
  hold(edit world, :water, 250.0, 680.0, 1)
  expect count(world, :wet) == 1
}

test "a supply that finds no ink is soon gone, wherever it was poured" {
  var world = deserted([])
  hold(edit world, :water, each(-300.0, 4.0, 250.0), each(-100.0, 400.0, 740.0), 1)
  staging.run(edit world, 3)
  expect world.splashes.is_empty()
}

test "soap on a bare floor sends a cleaner flying" {
  var world = staging.staffed([], :cleaner, 0, 250.0)
  hold(edit world, :soap, 250.0, 710.0, 1)
  expect world.people[0].activity == :tumbling
}

test "a splash changes just the forms of ink that it should, and keeps the drop" {
  (supply, form) = (each(Supply.all), each(Form.all))
  var drops = puddle(0, 250.0, 1, 1, form: form)
  var splashes: List<Splash> = [Splash { supply, x: 250.0, y: 712.0, vx: 0.0, vy: 0.0 }]
  advance(edit splashes, edit drops)
  expected = match supply {
    :water => Form.wet
    :soap if form is :wet | :dried => Form.foam
    :wax if form == :dried => Form.glued
    :wax if form is :wet | :foam | :soot => Form.tacky
    else => form
  }

  expect drops.map(drop => drop.form) == [expected]
}

fn stains_on_lobby_ceiling() -> List<Drop> {
  List.filled_by(9, number => placed(:dried, 232.0 + 6.0 * F64(number), 651.0))
}

test "a supply that's held at the boards changes the puddle, and no stain on the ceiling below" {
  (tool, form) = each((Tool.soap, Form.foam), (Tool.water, Form.wet), (Tool.wax, Form.glued))
  var world = deserted(stains_on_lobby_ceiling() + puddle(1, 248.0, 3, 1))
  hold(edit world, tool, 256.0, each(638.0, 639.5, 640.0), 1)
  expect count(world, :dried) == 9 and count(world, form) == 3
}

// The puddle is the first three drops.
fn puddle_over_a_flood() -> World {
  deserted(puddle(1, 248.0, 3, 1) + puddle(0, 212.0, 36, 9) + puddle(0, 12.0, 19, 9))
}

test "a supply that's poured into the top of a flooded room leaves alone the puddle above" {
  var world = puddle_over_a_flood()
  hold(edit world, each(Tool.soap, Tool.wax), 256.0, each(644.0, 648.0), 1)
  expect count(world, :foam) + count(world, :glued) > 0

  // A still puddle dries by itself, and no supply dries anything.
  expect world.darkness.drops[..3].all(drop => drop.form is :wet | :dried)
}

test "soap that's poured on the roof or into a slab leaks through to the room below" {
  (floor, y) = each((8, -20.0), (8, 4.0), (4, 321.0), (0, 644.0))
  var world = deserted(puddle(floor, 224.0, 9, 1, form: :dried))
  hold(edit world, :soap, 256.0, y, 2)
  expect count(world, :foam) >= 3
}

test "soap that falls down the stairs or the lift shaft works where it gets to" {
  (x, y, left) = each((196.0, 620.0, 120.0), (356.0, 400.0, 332.0))
  var world = deserted(puddle(0, left, 7, 1, form: :dried))
  hold(edit world, :soap, x, y, 4)
  expect count(world, :foam) > 0
}

test "water that's poured into the top of a flooded room doesn't thin the puddle above" {
  var world = puddle_over_a_flood()
  hold(edit world, :water, 256.0, 648.0, 1)
  expect world.darkness.drops[..3].map(drop => drop.thinness) == [0.0, 0.0, 0.0]
}
