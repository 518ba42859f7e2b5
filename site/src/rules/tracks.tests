import ./drop { Form }
import ./staging { count, puddle, staffed }
import ./wax

test "wading puts ink on the supervisor's shoes, which he prints on the clean floor" {
  var world = staffed(puddle(0, 12.0, 5, 3), :supervisor, 0, 22.0)
  staging.run(edit world, 2)
  picked_up = count(world, :on_shoes)
  expect 1 <= picked_up <= 4

  staging.run(edit world, 9)
  expect count(world, :on_shoes) == 0
  furthest = world.darkness.drops.sorted_by(drop => -drop.x)[..picked_up]
  expect furthest.all(drop => drop.form == :dried and drop.y == 717.0)
}

test "the last drop in the tower doesn't stay on a cleaner's shoes" {
  var world = staffed(puddle(0, 100.0, 1, 1, form: :on_shoes), :cleaner, 0, 100.0)
  world.windows.set_all(true)
  staging.run(edit world, 30)
  expect world.darkness.drops.is_empty()
}

// A heel is 4 units behind the feet, so it hangs over the edge here.
test "a footprint at the edge of the lift shaft isn't left hanging in it" {
  (x, facing) = each((377.5, 1.0), (334.5, -1.0))
  ink_x = each(x, x - 4.0 * facing)
  var world = staffed(puddle(7, ink_x, 1, 1, form: :on_shoes), :cleaner, 7, x)
  world.people[0].facing = facing

  // Someone who's posted here stops to admire the floor, and anyone else walks on and treads.
  world.people[0].post = each(7, 6)
  world.people[0].ticks = 23
  world.windows.set_all(true)
  expect staging.finishes_within(edit world, 600)
}

test "ink on someone's shoes leaves the lobby with them, even if their feet are in a slab" {
  var world = staffed(puddle(0, 250.0, 1, 1, form: :on_shoes), :supervisor, 0, 250.0)
  world.press(:glove, 250.0, 690.0)
  world.move_hand(250.0, 214.0)
  staging.run(edit world, 1)
  expect staging.ink_on(world, 0) == 0
}

test "worn ink keeps up wherever the glove whisks its wearer" {
  form = each(Form.on_shoes, Form.on_clothes)
  var left_behind = List<(Int, Int)>()
  for x in 0..512 by 4 {
    for y in 0..728 {
      var wearer = Person(:cleaner, 0, 250.0), worn = puddle(0, 250.0, 1, 1, form: form)[0]
      wearer.dangle_from(F64(x), F64(y))
      if form == :on_shoes { follow(edit worn, wearer) } else { wax.cling(edit worn, wearer) }
      if not worn.is_within(45.0, wearer.x, wearer.y) { left_behind.push((x, y)) }
    }
  }

  expect left_behind == []
}
