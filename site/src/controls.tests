import test_tabs { BrowserTab, css, wait }
import ./helpers {
  click_at, clock, drops, open_card, open_tower, picked, sky_lightness, start_shift,
}
import ./rules/tower

with test_tabs

test "all the windows open and shut together, and nothing leaves once they're shut" {
  tab = open_tower()
  click_at(tab, 4.0, 688.0)
  tab.click("Open all windows")
  wait(500ms)
  tab.click("Shut all windows")
  spilled = drops(tab, "Night sky")
  wait(1s)
  expect spilled > 100 and drops(tab, "Night sky") == spilled
}

test "a pause stops the ink, until Resume or a press on the picture" {
  set_time_limit(120s)
  tab = open_tower()
  tab.click("Pause")
  tab.click("Open all windows")
  wait(500ms)
  expect drops(tab, "Night sky") == 0

  if each(true, false) { tab.click("Resume") } else { click_at(tab, 250.0, 300.0) }
  wait(500ms)
  expect drops(tab, "Night sky") > 100 and tab.is_visible("Pause")
}

test "starting over asks first, and then empties the sky" {
  set_time_limit(120s)
  tab = open_tower()
  tab.click("Open all windows")
  wait(4s)
  tab.click("Start over")
  tab.click("Cancel")
  expect drops(tab, "Night sky") > 500 and sky_lightness(tab, -120.0) < 150

  tab.click("Start over")
  tab.click("Refill the tower")
  wait(200ms)
  expect drops(tab, "Night sky") == 0 and sky_lightness(tab, -120.0) > 220
  expect tab.is_visible("Open all windows")
}

test "the keys do what the buttons say they do" {
  tab = open_tower()
  for index, name in ["Water", "Soap", "Wax", "Lamp", "Glove", "Banana", "Night"] {
    tab.press("{index + 1}")
    expect picked(tab) == name
  }

  tab.press("w")
  tab.press("p")
  expect tab.is_visible("Shut all windows") and tab.is_visible("Resume")
}

test "holding any shortcut down does no more than tapping it" {
  tab = open_tower()
  for command in commands() {
    tab.key_down(command.keys)
    tapped = tab.screen()
    tab.key_repeat(command.keys)
    expect tab.screen() == tapped
    tab.key_up(command.keys)
  }
}

test "no shortcut refills the tower or empties it" {
  tab = open_tower()
  tab.press("w")
  wait(200ms)
  spilled = drops(tab, "Night sky")
  for command in commands() {
    tab.press(command.keys)
    expect spilled > 0 and drops(tab, "Night sky") == spilled
  }
}

fn figures(tab: BrowserTab) -> List<Text> { tab.texts(css(".clock, .ledger dd, .left")) }

test "a shift's clock and ink stop on pause, under a dialog and in a hidden tab" {
  set_time_limit(5m)
  tab = open_tower()
  open_card(tab, "Rush Job")
  at_card = figures(tab)
  wait(2s)
  expect figures(tab) == at_card and clock(tab) == "2:30"
  tab.click("Start the shift")
  tab.press("w")
  click_at(tab, 250.0, 300.0)
  wait(2s)
  before = figures(tab)
  expect clock(tab) == "2:28" and drops(tab, "Night sky") > 100

  // The page still paints, so the long waits have few frames.
  tab.set_frame_rate(1)
  for (stop, go_on) in [("Pause", "Resume"), ("Start over", "Cancel"), ("Shifts", "Close")] {
    tab.click(stop)
    wait(60s)
    tab.click(go_on)
    expect figures(tab) == before
  }

  tab.hide()
  wait(60s)
  expect figures(tab) == before
  tab.show()

  // A frame a second is a slow machine, on which each is worth only 70 ms of the tower's time.
  wait(20s)
  expect clock(tab) == "2:27"

  tab.click("Start over")
  tab.click("Restart the shift")
  expect tab.is_visible("Start the shift") and figures(tab) == at_card
}

test "free play after a shift has a full tower, all its windows and no allowances" {
  set_time_limit(120s)
  tab = open_tower()
  start_shift(tab, each("Bubble Bath", "Rush Job"))
  open_card(tab, "Free play")
  tab.click("Leave")
  expect drops(tab, "Night sky") == 0 and tab.count(css(".clock, .left, .unavailable")) == 0
  for opening in tower.openings {
    expect tab.is_visible("Open all windows")
    click_at(tab, opening.area.middle_x(), opening.area.middle_y())
  }

  wait(200ms)
  expect tab.is_visible("Shut all windows") and drops(tab, "Night sky") > 100
}

test "overtime stops whenever the shift would, and leaving it asks first" {
  set_time_limit(15m)
  tab = open_tower()
  start_shift(tab, "Rush Job")
  tab.press("w")
  helpers.wait_in_small_window(tab, 150s)
  helpers.click_on_card(tab, "Overtime")
  wait(2s)
  before = figures(tab)
  expect clock(tab) == "+0:02"

  tab.set_frame_rate(1)
  for (stop, go_on) in [("Pause", "Resume"), ("Start over", "Cancel")] {
    tab.click(stop)
    wait(60s)
    tab.click(go_on)
    expect figures(tab) == before
  }

  tab.hide()
  wait(60s)
  expect figures(tab) == before
  tab.show()

  open_card(tab, "Last Tuesday")
  expect tab.is_visible("Leave Rush Job?")
  wait(60s)
  tab.click("Cancel")
  tab.click("Close")
  expect figures(tab) == before
  tab.set_frame_rate(15)
  wait(2.5s)
  expect clock(tab) == "+0:04"

  tab.click("Start over")
  tab.click("Restart the shift")
  expect tab.texts(css("dialog h2")) == ["Rush Job"] and tab.is_visible("Start the shift")
  expect clock(tab) == "2:30" and tab.count(css(".nearly-up")) == 0
}

test "free play runs on under the list of shifts, and under the question about starting over" {
  set_time_limit(120s)
  tab = open_tower()
  tab.press("w")
  tab.click("Shifts")
  wait(1s)
  spilled = drops(tab, "Night sky")
  expect tab.is_visible("Night shifts") and spilled > 0

  tab.click("Close")
  tab.click("Start over")
  wait(1s)
  expect tab.is_visible("Start over?") and drops(tab, "Night sky") > spilled
}
