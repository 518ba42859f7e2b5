import test_tabs { css, wait }
import ./helpers { click_at, drops, open_tower, sky_lightness }

with test_tabs

test "all the windows open and shut together, and nothing leaves once they're shut" {
  tab = open_tower()
  click_at(tab, 4.0, 688.0)
  tab.click("Open all windows")
  wait(500ms)
  tab.click("Shut all windows")
  spilled = drops(tab, "Night sky")
  wait(1s)
  expect spilled > 100 and drops(tab, "Night sky") == spilled
}

test "a pause stops the ink, until Resume or a press on the picture" {
  set_time_limit(120s)
  tab = open_tower()
  tab.click("Pause")
  tab.click("Open all windows")
  wait(500ms)
  expect drops(tab, "Night sky") == 0

  if each(true, false) { tab.click("Resume") } else { click_at(tab, 250.0, 300.0) }
  wait(500ms)
  expect drops(tab, "Night sky") > 100 and tab.is_visible("Pause")
}

test "starting over asks first, and then empties the sky" {
  set_time_limit(120s)
  tab = open_tower()
  tab.click("Open all windows")
  wait(4s)
  tab.click("Start over")
  tab.click("Cancel")
  expect drops(tab, "Night sky") > 500 and sky_lightness(tab, -120.0) < 150

  tab.click("Start over")
  tab.click("Refill the tower")
  wait(200ms)
  expect drops(tab, "Night sky") == 0 and sky_lightness(tab, -120.0) > 220
  expect tab.is_visible("Open all windows")
}

test "the keys do what the buttons say they do" {
  tab = open_tower()
  for index, name in ["Water", "Soap", "Wax", "Lamp", "Glove", "Banana", "Night"] {
    tab.press("{index + 1}")
    expect tab.attribute(css(".tools [aria-pressed=true]"), "aria-label") == name
  }

  tab.press("w")
  tab.press("p")
  expect tab.is_visible("Shut all windows") and tab.is_visible("Resume")
}

test "holding W down leaves the windows open" {
  tab = open_tower()
  tab.key_down("w")
  tab.key_repeat("w")
  tab.key_up("w")
  expect tab.is_visible("Shut all windows")
}

test "holding any shortcut down does no more than tapping it" {
  tab = open_tower()
  for command in commands() {
    tab.key_down(command.keys)
    tapped = tab.screen()
    tab.key_repeat(command.keys)
    expect tab.screen() == tapped
    tab.key_up(command.keys)
  }
}

test "no shortcut refills the tower or empties it" {
  tab = open_tower()
  tab.press("w")
  wait(200ms)
  spilled = drops(tab, "Night sky")
  for command in commands() {
    tab.press(command.keys)
    expect spilled > 0 and drops(tab, "Night sky") == spilled
  }
}
