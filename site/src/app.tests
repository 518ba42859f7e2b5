import test_tabs { BrowserTab, becomes_true, css, wait }
import ./helpers { click_at, drops, lightness, open_tower, point, sky_lightness }
import ./rules/tower

with test_tabs

test "the tower starts brim full, under a blank sky" {
  tab = open_tower()
  for room in tower.rooms {
    expect lightness(tab, room.area.left + 12.0, room.area.top + 8.0) < 40
  }

  expect lightness(tab, -60.0, 200.0) > 220
}

test "a window that's clicked drains the top floor, and the sky darkens from the top" {
  set_time_limit(120s)
  tab = open_tower()
  click_at(tab, 28.0, 208.0)
  click_at(tab, 484.0, 288.0)
  wait(15s)
  expect lightness(tab, 230.0, 16.0) > 100
  expect sky_lightness(tab, -130.0) < 120 and sky_lightness(tab, -130.0) < sky_lightness(tab, -30.0)
  expect lightness(tab, -300.0, 450.0) > 220
}

// A small window is quicker to paint.
fn work_until_spotless(tab: BrowserTab) {
  tab.click("Open all windows")
  tab.resize(320, 400)
  for _ in 0..80 {
    if tab.is_visible("Spotless. All of the dark is outside, being the night.") { break }
    wait(5s)
  }

  wait(3s)
  tab.resize(1200, 892)
  wait(200ms)
}

fn horizon_lightness(tab: BrowserTab) -> Int {
  [-320.0, -250.0, -180.0, 690.0, 760.0, 830.0].sum(x => lightness(tab, x, 690.0)) / 6
}

// These steps share one test, since it takes a whole game to get to them.
test "a spotless tower shines against the night, until some is poured back and burned" {
  set_time_limit(15m)
  tab = open_tower()
  expect tab.texts(css(".score")) == ["0 of 27 rooms lit"]
  work_until_spotless(tab)
  tab.screenshot("spotless")
  expect tab.texts(css(".score")) == ["27 of 27 rooms lit"] and drops(tab, "Night sky") == 4663
  expect [-130.0, -30.0].all(y => sky_lightness(tab, y) < 70)
  expect [100.0, 300.0, 500.0].sum(y => lightness(tab, -250.0, y)) < 3 * 90
  expect tower.rooms.all(room => lightness(tab, room.area.left + 5.0, room.area.top + 3.0) > 230)

  // A click pours one drop. Its room is then 74% bright, so 20% ink lies over paper of 253.
  tab.click("Night")
  click_at(tab, 270.0, 380.0)
  wait(200ms)
  expect tab.texts(css(".score")) == ["26 of 27 rooms lit"]
  expect drops(tab, "Wet ink") == 1 and drops(tab, "Night sky") == 4662
  expect 202 <= lightness(tab, 213.0, 331.0) <= 206

  tab.click("Lamp")
  click_at(tab, 270.0, 395.0)
  expect becomes_true(5s, () => drops(tab, "Embers and soot") == 1)

  // The strokes that were painted last are the first to go, so the horizon pales.
  horizon = horizon_lightness(tab)
  tab.click("Shut all windows")
  tab.click("Night")
  point(tab, 270.0, 380.0)
  tab.pointer_down()
  wait(8s)
  tab.pointer_up()
  wait(3s)
  expect horizon_lightness(tab) > horizon + 15
}

test "nothing that's pressed at random breaks the page" {
  set_time_limit(120s)
  tab = open_tower()
  tab.run_random_steps(30)
  expect tab.title() == "Mopping Up the Dark"
}
