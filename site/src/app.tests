import test_tabs { wait }
import ./helpers { click_at, lightness, open_tower, sky_lightness }
import ./rules/tower

with test_tabs

test "the tower starts brim full, under a blank sky" {
  tab = open_tower()
  for room in tower.rooms {
    expect lightness(tab, room.area.left + 12.0, room.area.top + 8.0) < 40
  }

  expect lightness(tab, -60.0, 200.0) > 220
}

test "a window that's clicked drains the top floor, and the sky darkens from the top" {
  set_time_limit(120s)
  tab = open_tower()
  click_at(tab, 28.0, 208.0)
  click_at(tab, 484.0, 288.0)
  wait(15s)
  expect lightness(tab, 230.0, 16.0) > 100
  expect sky_lightness(tab, -130.0) < 120 and sky_lightness(tab, -130.0) < sky_lightness(tab, -30.0)
  expect lightness(tab, -300.0, 450.0) > 220
}
