import test_tabs
import ./helpers { lightness, open_tower }
import ./rules/tower

with test_tabs

test "the tower starts brim full, under a blank sky" {
  tab = open_tower()
  for room in tower.rooms {
    expect lightness(tab, room.area.left + 12.0, room.area.top + 8.0) < 40
  }

  expect lightness(tab, -60.0, 200.0) > 220
}
