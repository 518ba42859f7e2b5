import ./sky

test "a brim full tower holds all the darkness" (seed: Int) {
  var dice = Dice(seed)
  darkness = Darkness.brim_full(edit dice)
  expect darkness.drops.size == total and darkness.sky.darkness() == 0
}

test "a drop leaves by the open window that it's at, and settles in the sky" {
  var darkness = Darkness([12.0, 250.0, 500.0].filter_map(x => Drop.at(x, 690.0)))
  var windows = Windows()
  darkness.spill(windows)
  expect darkness.drops.size == 3

  windows.toggle(0)
  darkness.spill(windows)
  expect darkness.drops.map(drop => drop.x).sorted() == [250.0, 500.0]
  expect darkness.sky.wisps == [Wisp { x: 12.0, y: 690.0, facing: :west, number: total - 3 }]

  for _ in 0..sky.flight_ticks { darkness.spill(windows) }
  expect darkness.sky.wisps.is_empty() and darkness.sky.settled == total - 2
}

test "dried ink stays on the sill of an open window" {
  var darkness = Darkness([12.0].filter_map(x => Drop.at(x, 690.0)))
  darkness.stir((edit drops) => drops[0].become(:dried))
  var windows = Windows()
  windows.set_all(true)
  darkness.spill(windows)
  expect darkness.drops.size == 1
}

test "a blank sky has nothing to pour back" {
  var dice = Dice(1), darkness = Darkness.brim_full(edit dice)
  darkness.pour_back(250.0, 680.0, edit dice)
  expect darkness.drops.size == total
}

test "each window lets out the ink that's at it, and none that's at a shut one" {
  at_windows = tower.openings.filter_map(opening => {
    (area, facing) = (opening.area, opening.facing)
    Drop.at(area.middle_x() - 8.0 * facing.x, area.middle_y() - 8.0 * facing.y)
  })

  window = each(0..20)
  var darkness = Darkness(at_windows), windows = Windows()
  form = each(drop.Form.wet, drop.Form.tacky, drop.Form.foam, drop.Form.soot)
  darkness.stir((edit drops) => drops[window].become(form))
  windows.toggle(window)
  darkness.spill(windows)
  leaver = at_windows[window]
  expect darkness.drops.size == 19
  expect not darkness.drops.any(other => other.is_within(1.0, leaver.x, leaver.y))
  expect darkness.sky.wisps.map(wisp => (wisp.x, wisp.y, wisp.facing))
    == [(leaver.x, leaver.y, tower.openings[window].facing)]
}
