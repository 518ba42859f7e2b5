import ./staging { count, crust, deserted, hold, ink_on, placed, puddle, try_placing }
import ./world { World }

test "a lamp sets a whole crust smoldering into soot, which settles upstairs" {
  var world = deserted(puddle(1, 212.0, 15, 1, form: :dried))
  hold(edit world, :lamp, 214.0, 620.0, 1)
  expect 0 < count(world, :smoldering) < 15

  staging.run(edit world, 6)
  expect count(world, :soot) == 15

  staging.run(edit world, 30)
  expect count(world, :dried) == 15 and ink_on(world, 0) + ink_on(world, 1) == 0
}

test "a lamp dries a shallow puddle, and then burns it" {
  var world = deserted(puddle(1, 240.0, 4, 1))
  hold(edit world, :lamp, 250.0, 620.0, 7)
  expect count(world, :soot) == 4
}

test "a lamp burns the stains that soot has left on the ceiling" {
  var world = deserted(puddle(8, 400.0, 3, 1, form: :soot))
  staging.run(edit world, 30)
  expect world.darkness.drops.all(drop => drop.form == :dried and drop.y < 12.0)

  hold(edit world, :lamp, 432.0, 80.0, 7)
  expect count(world, :soot) == 3
}

test "a lamp that's dropped on or under a stain burns it, wherever the stain is" (seed: Int) {
  var dice = Dice(seed)
  for floor in tower.floors {
    (x, boards) = (dice.between(0.0, tower.width), tower.floor_y(floor))
    stain = try_placing(:dried, x, boards - dice.between(0.0, tower.floor_height)) else continue

    // The lift shaft can't have one.
    if stain.form != :dried { continue }
    var world = deserted([stain], seed: seed)
    world.press(:lamp, x, dice.between(stain.y, boards))

    // A press that hits a window drops nothing.
    if world.props.is_empty() { continue }
    staging.run(edit world, 10)
    expect world.darkness.drops[0].form is :smoldering | :soot
  }
}

test "a new lamp burns the whole of a crust that has burned before, far beyond its own heat" {
  var world = deserted(crust(1, 12.0, 38, has_burned: true))
  hold(edit world, :lamp, 30.0, 620.0, 1)
  expect 0 < count(world, :smoldering) < 15

  staging.run(edit world, 11)
  expect count(world, :dried) == 0
}

test "a lamp doesn't burn what's on the floor above" {
  var world = deserted(puddle(2, 240.0, 5, 1, form: :dried))
  hold(edit world, :lamp, 250.0, 590.0, 10)
  expect count(world, :dried) == 5
}

test "a lamp that's dropped just under the ceiling doesn't burn the floor above" {
  var world = deserted(puddle(2, 216.0, 10, 3, form: :dried))
  hold(edit world, :lamp, 250.0, 570.0, 10)
  expect count(world, :dried) == 30
}

test "an ember lights the stains around it, but none on the ceiling below" {
  (boards, ceiling) = (tower.floor_y(1) - 3.0, tower.interior(0).top + 3.0)
  (y, unburned) = each((ceiling, 9), (boards, 0))
  stains = List.filled_by(9, step => placed(:dried, 234.0 + 4.0 * F64(step), y))
  var world = deserted([placed(:smoldering, 250.0, boards)] + stains)
  staging.run(edit world, 2)
  expect count(world, :dried) == unburned and count(world, :smoldering) == 10 - unburned
}

// Stains all over the top three floors, and lamps that are dropped among them now and then.
fn with_random_fires(seed: Int) -> World {
  var dice = Dice(seed), stains = List<Drop>()
  top_floors = tower.Area { ..tower.interior(tower.top_floor), bottom: tower.floor_y(6) }
  for _ in 0..400 {
    (x, y) = point_in(top_floors, edit dice)
    var stain = try_placing(:dried, x, y, quirk: dice.roll()) else continue
    if not dice.chance(0.8) { stain.become(:glued) }
    stains.push(stain)
  }

  var world = deserted(stains, seed: seed)
  for _ in 0..6 {
    (x, y) = point_in(top_floors.grown(-20.0), edit dice)
    hold(edit world, :lamp, x, y, dice.between(1.0, 15.0).to_int_clamped())
  }

  world
}

fn point_in(area: tower.Area, edit dice: Dice) -> (F64, F64) {
  (dice.between(area.left, area.right), dice.between(area.top, area.bottom))
}

test "once the last lamp has gone, no drop catches twice, and the fire is out in 90 seconds" {
  set_time_limit(5m)
  var world = with_random_fires(each(0..20))
  while not world.props.is_empty() { world.advance() }

  // No drop leaves a shut tower, so each keeps its index.
  var has_caught = List.filled(world.darkness.drops.size, false)
  for _ in 0..90 * 60 {
    forms = world.darkness.drops.map(drop => drop.form)
    world.advance()
    for index, drop in world.darkness.drops {
      if drop.form != :smoldering or forms[index] == :smoldering { continue }
      expect not has_caught[index]
      has_caught[index] = true
    }
  }

  expect count(world, :smoldering) + count(world, :soot) == 0
}

fn drag_wax(edit world: World, from: F64, to: F64, y: F64) {
  world.press(:wax, from, y)
  for tick in 1..=120 {
    world.move_hand(from + (to - from) * F64(tick) / 120.0, y)
    world.advance()
  }

  world.release()
}

// A full tower that has been waxed all over, and then given three lamps on each floor.
fn ablaze(seed: Int) -> World {
  var world = World(seed)
  for floor in tower.floors {
    inside = tower.interior(floor).grown(-20.0)
    drag_wax(edit world, inside.left, inside.right, tower.floor_y(floor) - 54.0)
    drag_wax(edit world, inside.right, inside.left, tower.floor_y(floor) - 24.0)
  }

  for floor in tower.floors {
    for x in [100.0, 260.0, 420.0] {
      world.press(:lamp, x, tower.floor_y(floor) - 24.0)
      for _ in 0..36 { world.advance() }
    }
  }

  world.release()
  world
}

test "after a big fire, the crew finish in 15 minutes by either lobby window" {
  set_time_limit(15m)
  (seed, window) = each((8, 0), (1, 1))
  var world = ablaze(seed)
  expect count(world, :smoldering) + count(world, :soot) > 3000
  expect not world.windows.is_open.has(true)

  world.windows.toggle(window)
  expect staging.finishes_within(edit world, 15 * 60) and world.darkness.sky.darkness() == 4663
}
