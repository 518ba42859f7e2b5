import test_tabs { BrowserTab, becomes_true, css, wait }
import ./helpers { click_at, color, drops, lightness, open_tower, point, rooms_lit, sky_lightness }
import ./rules/tower

with test_tabs

test "the tower starts brim full, under a blank sky" {
  tab = open_tower()
  for room in tower.rooms {
    expect lightness(tab, room.area.left + 12.0, room.area.top + 8.0) < 40
  }

  expect lightness(tab, -60.0, 200.0) > 220
}

test "a window that's clicked drains the top floor, and the sky darkens from the top" {
  set_time_limit(120s)
  tab = open_tower()
  click_at(tab, 28.0, 208.0)
  click_at(tab, 484.0, 288.0)
  wait(15s)
  expect lightness(tab, 230.0, 16.0) > 100
  expect sky_lightness(tab, -130.0) < 120 and sky_lightness(tab, -130.0) < sky_lightness(tab, -30.0)
  expect lightness(tab, -300.0, 450.0) > 220
}

// A small window is quicker to paint.
fn work_until_spotless(tab: BrowserTab) {
  tab.click("Open all windows")
  tab.resize(320, 400)
  for _ in 0..80 {
    if tab.is_visible("Spotless. All of the dark is outside, being the night.") { break }
    wait(5s)
  }

  wait(3s)
  tab.resize(1200, 892)
  wait(200ms)
}

fn horizon_lightness(tab: BrowserTab) -> Int {
  [-320.0, -250.0, -180.0, 690.0, 760.0, 830.0].sum(x => lightness(tab, x, 690.0)) / 6
}

// These steps share one test, since it takes a whole game to get to them.
test "a spotless tower shines against the night, until some is poured back and burned" {
  set_time_limit(15m)
  tab = open_tower()
  expect tab.texts(css(".score")) == ["0 of 27 rooms lit"]
  work_until_spotless(tab)
  tab.screenshot("spotless")
  expect tab.texts(css(".score")) == ["27 of 27 rooms lit"] and drops(tab, "Night sky") == 4663
  expect [-130.0, -30.0].all(y => sky_lightness(tab, y) < 70)
  expect [100.0, 300.0, 500.0].sum(y => lightness(tab, -250.0, y)) < 3 * 90
  expect tower.rooms.all(room => lightness(tab, room.area.left + 5.0, room.area.top + 3.0) > 230)

  // A drop in the stairwell darkens no room, and the report says where it is until it's out again.
  tab.click("Night")
  click_at(tab, 150.0, 710.0)
  expect tab.texts(css(".score")) == ["27 of 27 rooms lit"]
  expect tab.is_visible(
    "Every room is lit, but there’s still dark on the stairs or in the lift shaft."
  )
  tab.click("Shut all windows")
  work_until_spotless(tab)
  expect tab.is_visible("Spotless. All of the dark is outside, being the night.")

  // A click pours one drop. Its room is then 74% bright, so 20% ink lies over paper of 253.
  click_at(tab, 270.0, 380.0)
  wait(200ms)
  expect tab.texts(css(".score")) == ["26 of 27 rooms lit"]
  expect drops(tab, "Wet ink") == 1 and drops(tab, "Night sky") == 4662
  expect 202 <= lightness(tab, 213.0, 331.0) <= 206

  tab.click("Lamp")
  click_at(tab, 270.0, 395.0)
  expect becomes_true(5s, () => drops(tab, "Embers and soot") == 1)

  // The strokes that were painted last are the first to go, so the horizon pales.
  horizon = horizon_lightness(tab)
  tab.click("Shut all windows")
  tab.click("Night")
  point(tab, 270.0, 380.0)
  tab.pointer_down()
  wait(8s)
  tab.pointer_up()
  wait(3s)
  expect horizon_lightness(tab) > horizon + 15
}

// The median of some points near a room's walls, since a person or a remark may cover a few.
fn shade(tab: BrowserTab, room: tower.Room) -> Int {
  readings = [room.area.left + 4.0, room.area.right - 5.0].flat_map(x => {
    [3.0, 26.0, 36.0].map(down => lightness(tab, x, room.area.top + down))
  })

  readings.sorted()[3]
}

// Ink of 14 lies over paper of 253, as thickly as 78% of the room's missing light.
fn shade_for(ink: Int) -> F64 { 253.0 - 239.0 * 0.78 * (1.0 - 0.76 * 36.0 / F64(36 + ink)) }

// Lamplight is much redder than it's blue, and neither the night nor paper is.
fn has_beam(tab: BrowserTab, opening: tower.Opening) -> Bool {
  (pane, facing) = (opening.area, opening.facing)
  light = color(tab, pane.middle_x() + 22.0 * facing.x, pane.middle_y() + 22.0 * facing.y)
  light.r > light.b + 40
}

// How many drops to pour in each room, from the lobby up. No two dirty rooms get the same.
const ink_for_rooms: List<Int> = [
  [0, 11, 22],
  [5, 16, 1],
  [19, 8, 0],
  [2, 13, 21],
  [10, 0, 6],
  [17, 3, 14],
  [7, 20, 9],
  [15, 4, 18],
  [0, 12, 23],
].flat_map(floor => floor)

test "each room is shaded by its own ink, and only a clean one shines out of its window" {
  set_time_limit(15m)
  tab = open_tower()
  work_until_spotless(tab)
  tab.click("Shut all windows")

  // A click pours one drop, and none can move before the pause, since no time passes.
  tab.click("Night")
  for number, room in tower.rooms {
    point(tab, room.area.middle_x(), room.area.middle_y())
    for _ in 0..ink_for_rooms[number] {
      tab.pointer_down()
      tab.pointer_up()
    }
  }

  tab.click("Pause")
  wait(200ms)
  tab.screenshot("part-filled")
  expect drops(tab, "Wet ink") == 276 and tab.texts(css(".score")) == ["4 of 27 rooms lit"]
  for number, room in tower.rooms {
    (ink, seen) = (ink_for_rooms[number], shade(tab, room))
    expect if ink == 0 { seen > 230 } else { F64(seen).is_near(shade_for(ink), 1.5) }
  }

  for number, room in tower.rooms {
    expect helpers.has_ring(tab, room.area.middle_x(), room.area.middle_y())
      == (1 <= ink_for_rooms[number] <= 5)
  }

  // Those are the west windows of floors 0 and 8, the east one of floor 2, and the west skylight.
  for number, opening in tower.openings {
    expect has_beam(tab, opening) == [0, 16, 5, 18].has(number)
  }
}

test "as the tower drains, the rooms that look lit are as many as the score says" {
  set_time_limit(15m)
  tab = open_tower()
  tab.click("Open all windows")
  tab.resize(320, 400)
  for _ in 0..200 {
    if rooms_lit(tab) >= 6 { break }
    wait(1s)
  }

  tab.click("Pause")
  tab.resize(1200, 892)
  wait(200ms)
  tab.screenshot("part-drained")
  expect 6 <= rooms_lit(tab) < 20
  expect tower.rooms.count(room => shade(tab, room) > 230) == rooms_lit(tab)
}

test "nothing that's pressed at random breaks the page" {
  set_time_limit(120s)
  tab = open_tower()
  tab.run_random_steps(30)
  expect tab.title() == "Mopping Up the Dark"
}

// A step is bare paper, unlike the ink and the wall behind it.
fn has_step(tab: BrowserTab, x: F64, y: F64) -> Bool {
  seen = color(tab, x, y)
  (seen.r, seen.g, seen.b) == (244, 239, 227)
}

fn has_shut_hatch(tab: BrowserTab) -> Bool {
  [187.0, 204.0].map(x => color(tab, x, 4.0)).all(it => (it.r, it.g, it.b) == (154, 107, 53))
}

test "every step that ink meets is painted, up to a roof hatch that a press doesn't open" {
  set_time_limit(5m)
  tab = open_tower()
  title = each("Free play", "Bubble Bath", "Last Tuesday", "Rush Job", "Lights Out")
  if title != "Free play" { helpers.start_shift(tab, title) }
  wait(200ms)
  tab.screenshot("hatch-{title.replace(" ", "-")}")
  for row in 1..tower.rows - 1 {
    for column in 17..26 {
      (x, y) = (tower.tile_middle(column), tower.tile_middle(row))
      if tower.tile_at(x, y) == :step { expect has_step(tab, x, y) }
    }
  }

  expect has_step(tab, 204.0, 20.0) and not has_step(tab, 204.0, 44.0) and has_shut_hatch(tab)

  // The glove is used since Night would take a drop from the sky.
  sky = drops(tab, "Night sky")
  tab.press("5")
  click_at(tab, 196.0, 4.0)
  wait(1s)
  expect has_shut_hatch(tab) and drops(tab, "Night sky") == sky
  expect drops(tab, "Drops of dark") == 4663
}
