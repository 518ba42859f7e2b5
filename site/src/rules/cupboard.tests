import ./staging { deserted, hold, puddle }
import ./world { World }

fn world_with(issued: Tool, amount: Size) -> World {
  cupboard = Cupboard.stocked(tool => :only(if tool == issued { amount } else { 0 }))
  World { ..deserted([]), cupboard }
}

fn amount_poured(world: World) -> Int { world.splashes.size + world.darkness.drops.size }

test "a pour stops when it runs out, and more presses pour nothing" {
  tool = each(Tool.water, Tool.soap, Tool.wax, Tool.night)
  var world = world_with(tool, 90)
  hold(edit world, tool, 270.0, 660.0, 1)
  expect amount_poured(world) == 61 and world.cupboard.left_of(tool) == :only(24)

  hold(edit world, tool, 270.0, 660.0, 1)
  expect amount_poured(world) == 80 and world.cupboard.left_of(tool) == :only(0)

  world.press(tool, 270.0, 660.0)
  world.advance()
  expect amount_poured(world) == 80
}

test "a tap costs a tenth of a second, or all that's left, even if no tick passes" {
  tool = each(Tool.water, Tool.soap, Tool.wax, Tool.night)
  var world = world_with(tool, 14)
  for (left, poured) in [(8, 1), (2, 2), (0, 3), (0, 3)] {
    hold(edit world, tool, 270.0, 660.0, 0)
    expect world.cupboard.left_of(tool) == :only(left) and amount_poured(world) == poured
  }
}

test "a lamp or a peel costs one however long the press, and one too many doesn't appear" {
  tool = each(Tool.lamp, Tool.peel)
  var world = world_with(tool, 2)
  for (left, dropped) in [(1, 1), (0, 2), (0, 2)] {
    hold(edit world, tool, 270.0, 660.0, 1)
    expect world.cupboard.left_of(tool) == :only(left) and world.props.size == dropped
  }
}

test "a supply that wasn't issued does nothing" {
  var world = staging.staffed(puddle(0, 240.0, 4, 2), :cleaner, 0, 250.0)
  world.cupboard = Cupboard.stocked(_ => :only(0))
  var untouched = copy world
  hold(edit world, each(Tool.all), 250.0, 700.0, 1)
  staging.run(edit untouched, 1)
  expect world == untouched
}

test "a window is free, and opens with a supply that has run out" {
  left = each(0, 30)
  var world = world_with(:soap, left)
  hold(edit world, :soap, 80.0, 4.0, 1)
  expect world.windows.is_open[18] and world.cupboard.left_of(:soap) == :only(left)
}
