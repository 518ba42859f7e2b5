import ./light
import ./staging { puddle }
import ./tower

// `x` and `y` cover the tower and the sky around it.
data Gesture { tool: Tool, x: u8, y: u8, drag_x: i8, drag_y: i8, is_released: Bool }

fn perform(edit world: World, gesture: Gesture) {
  (x, y) = (F64(gesture.x) * 2.4 - 50.0, 740.0 - F64(gesture.y) * 3.1)
  world.press(gesture.tool, x, y)
  for _ in 0..10 { world.advance() }
  world.move_hand(x + F64(gesture.drag_x), y + F64(gesture.drag_y))
  for _ in 0..10 { world.advance() }
  if gesture.is_released { world.release() }
}

test "whatever the player does, no ink and nobody goes missing" (
  seed: Int,
  gestures: [Gesture; 8],
) {
  set_time_limit(120s)
  var world =
    staging.deserted(tower.floors.flat_map(floor => puddle(floor, 230.0, 5, 2)), seed: seed)
  world.people = crew.hire(edit world.dice)
  for gesture in gestures {
    perform(edit world, gesture)
    sky = world.darkness.sky
    expect world.darkness.drops.size + sky.wisps.size + sky.settled == 4663
    expect world.people.all(
      person => tower.interior(person.floor()).grown(8.0).has(person.x, person.y)
    )
  }

  world.release()
  expect world.people.size == 10 and world.people.all(person => person.activity != :dangling)
}

test "with the windows open, the crew light the whole tower in the end, despite the help" {
  set_time_limit(300s)
  var world = World(each(1, 2, 3))
  world.windows.set_all(true)
  staging.run(edit world, 15)
  for floor in tower.floors {
    for tool in Tool.all {
      staging.hold(
        edit world,
        tool,
        world.dice.between(70.0, 440.0),
        tower.floor_y(floor) - 30.0,
        1,
      )
    }
  }

  staging.run(edit world, 600)
  expect light.by_room(world.darkness) == List.filled(27, light.fully_lit)
  expect world.darkness.sky.settled == 4663
  expect world.people.all(person => person.activity == :cheering)
}

test "a full tower is spotless in 15 minutes with a lobby window open, or all the west ones" {
  set_time_limit(15m)
  var world = World(1)
  open: [Int] = each([0], [1], [0, 2, 4, 6, 8, 10, 12, 14, 16])
  for window in open { world.windows.toggle(window) }
  expect staging.finishes_within(edit world, 15 * 60)
}

test "a puddle against the top floor's shut east window leaves by the lobby's west one" {
  set_time_limit(120s)
  var world = staging.deserted(puddle(tower.top_floor, 428.0, 4, 3), seed: each(1, 2, 3))
  world.people = crew.hire(edit world.dice)
  world.windows.toggle(0)
  expect staging.finishes_within(edit world, 15 * 60)
}

test "if all but the lobby's east window are shut partway, the rest of the ink leaves by that" {
  set_time_limit(300s)
  var world = World(2)
  world.windows.set_all(true)
  staging.run(edit world, 20)
  world.windows.set_all(false)
  world.windows.toggle(1)
  for _ in 0..15 * 60 * 60 {
    world.advance()
    expect world.darkness.sky.wisps.all(wisp => wisp.age > 0 or (wisp.x > 490.0 and wisp.y > 660.0))
  }

  expect world.darkness.drops.is_empty()
}
