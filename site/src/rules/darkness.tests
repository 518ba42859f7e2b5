import ./sky

test "a brim full tower holds all the darkness" (seed: Int) {
  var dice = Dice(seed)
  darkness = Darkness.brim_full(edit dice)
  expect darkness.drops.size == total and darkness.sky.darkness() == 0
}

test "a drop leaves by the open window that it's at, and settles in the sky" {
  var darkness = Darkness([12.0, 250.0, 500.0].filter_map(x => Drop.at(x, 690.0)))
  var windows = Windows()
  darkness.spill(windows)
  expect darkness.drops.size == 3

  windows.toggle(0)
  darkness.spill(windows)
  expect darkness.drops.map(drop => drop.x).sorted() == [250.0, 500.0]
  expect darkness.sky.wisps == [Wisp { x: 12.0, y: 690.0, facing: :west, number: total - 3 }]

  for _ in 0..sky.flight_ticks { darkness.spill(windows) }
  expect darkness.sky.wisps.is_empty() and darkness.sky.settled == total - 2
}

test "dried ink stays on the sill of an open window" {
  var darkness = Darkness([12.0].filter_map(x => Drop.at(x, 690.0)))
  darkness.stir((edit drops) => drops[0].become(:dried))
  var windows = Windows()
  windows.set_all(true)
  darkness.spill(windows)
  expect darkness.drops.size == 1
}

test "a blank sky has nothing to pour back" {
  var dice = Dice(1), darkness = Darkness.brim_full(edit dice)
  darkness.pour_back(250.0, 680.0, edit dice)
  expect darkness.drops.size == total
}
