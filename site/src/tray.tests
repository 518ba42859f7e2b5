import test_tabs { BrowserTab, css, wait }
import ./helpers { click_at, drops, is_red, left_of, open_tower, picked, point, start_shift }

with test_tabs

// An open skylight leaves its hole in the roof bare, and a shut one covers it in red.
fn is_skylight_open(tab: BrowserTab, x: F64) -> Bool { not is_red(tab, x, 6.0) }

test "in Bubble Bath only the skylights open, and only soap pours" {
  set_time_limit(120s)
  tab = open_tower()
  expect is_red(tab, 6.0, 688.0) and tab.count(css(".unavailable")) == 0
  start_shift(tab, "Bubble Bath")
  expect tab.texts(css(".left")) == ["None", "90.0 s", "None", "None", "None", "None", "None"]
  expect tab.count(css(".unavailable")) == 6

  // The keyboard's aim starts 31 tiles east of the lobby's west window, and 40 above it.
  click_at(tab, 4.0, 688.0)
  for _ in 0..31 { tab.press("left") }
  for _ in 0..40 { tab.press("down") }
  tab.press("space")
  wait(1s)
  expect drops(tab, "Night sky") == 4294 and left_of(tab, "soap") == "90.0 s"
  expect not is_skylight_open(tab, 80.0) and not is_skylight_open(tab, 432.0)

  tab.press("w")
  wait(1s)
  expect is_skylight_open(tab, 80.0) and is_skylight_open(tab, 432.0)
  expect tab.is_visible("Shut all windows") and drops(tab, "Night sky") == 4294
  expect not is_red(tab, 506.0, 688.0)

  // Watered ink would be pale.
  tab.press("1")
  point(tab, 420.0, 700.0)
  tab.pointer_down()
  wait(1s)
  expect helpers.lightness(tab, 420.0, 700.0) < 25 and drops(tab, "Foam") == 0
  expect left_of(tab, "soap") == "90.0 s"
  expect tab.is_visible("You have none of that. Pressing a red window is still free.")
}

test "soap runs out, and then only the skylights do anything" {
  set_time_limit(10m)
  tab = open_tower()
  start_shift(tab, "Bubble Bath")
  click_at(tab, -100.0, 100.0)
  expect left_of(tab, "soap") == "89.9 s"

  // It's poured outdoors, so any foam would be from the later presses.
  tab.pointer_down()
  wait(2s)
  expect left_of(tab, "soap") == "87.8 s"
  tab.resize(320, 400)
  wait(88s)
  tab.resize(1200, 892)
  expect left_of(tab, "soap") == "None left" and tab.count(css(".unavailable")) == 7

  point(tab, 420.0, 700.0)
  wait(400ms)
  tab.pointer_up()
  click_at(tab, 100.0, 700.0)
  click_at(tab, 80.0, 4.0)
  wait(400ms)
  expect drops(tab, "Foam") == 0 and is_skylight_open(tab, 80.0)
}

fn has_lamp(tab: BrowserTab, x: F64) -> Bool {
  shade = helpers.color(tab, x + 3.0, 699.0)
  shade.g > shade.r + 40
}

test "one lamp more than was issued doesn't appear" {
  set_time_limit(120s)
  tab = open_tower()
  start_shift(tab, "Last Tuesday")
  for _ in 0..29 { click_at(tab, -100.0, 100.0) }
  expect left_of(tab, "lamp") == "1"
  for x in [60.0, 440.0] { click_at(tab, x, 719.0) }
  wait(200ms)
  expect has_lamp(tab, 60.0) and not has_lamp(tab, 440.0) and left_of(tab, "lamp") == "None left"
}

test "a supply that's picked partway through a pour waits for the next press" {
  set_time_limit(120s)
  tab = open_tower()
  start_shift(tab, "Lights Out")
  point(tab, -100.0, 100.0)
  tab.pointer_down()
  wait(1s)
  tab.press("3")
  wait(1s)
  tab.pointer_up()
  expect picked(tab) == "Wax"
    and left_of(tab, "night") == "0.9 s"
    and left_of(tab, "wax") == "5.0 s"

  click_at(tab, -100.0, 100.0)
  expect left_of(tab, "wax") == "4.9 s" and left_of(tab, "night") == "0.9 s"
}

test "each shift picks its first supply, and free play keeps whatever was picked" {
  set_time_limit(120s)
  tab = open_tower()
  expect picked(tab) == "Water"
  tab.click("Shifts")
  for (title, supply) in [
    ("Bubble Bath", "Soap"), ("Last Tuesday", "Lamp"), ("Rush Job", "Water"),
    ("Lights Out", "Night"),
  ] {
    tab.click(css(".shifts button", text: title))
    expect picked(tab) == supply
    tab.click("Other shifts")
  }

  tab.click("Free play")
  expect picked(tab) == "Night" and tab.count(css("dialog, .clock")) == 0
}
