import ./hand { Tool }
import ./staging { deserted, puddle }

test "a press on a window that's painted shut does nothing, whatever the tool" {
  var world = deserted(puddle(0, 12.0, 5, 6))
  world.windows = Windows(only_skylights: true)
  before = copy world
  pane = tower.openings[each(0..18)].area
  world.press(each(Tool.all), pane.middle_x(), pane.middle_y())
  expect world == before
}

test "opening them all opens just the skylights if the rest are painted shut" {
  var windows = Windows(only_skylights: true)
  windows.toggle(18)
  expect not windows.are_all_open()
  windows.set_all(true)
  expect windows.are_all_open()
  for window, is_open in windows.is_open { expect is_open == (window >= 18) }

  windows.set_all(false)
  expect not windows.is_open.has(true)
}
