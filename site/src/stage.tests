import test_tabs { BrowserTab, css, wait }
import ./helpers { click_at, drops, is_red, lightness, open_tower, point }
import ./rules/tower

with test_tabs

test "a single click of soap makes gray foam where it was aimed" {
  tab = open_tower()
  tab.click("Soap")
  click_at(tab, 312.0, 365.0)
  wait(500ms)
  expect drops(tab, "Foam") > 0
  expect [350.0, 355.0, 360.0].any(y => 100 < lightness(tab, 312.0, y) < 200)
}

test "wax shows in the ledger, which still adds up" {
  tab = open_tower()
  tab.click("Wax")
  click_at(tab, 60.0, 660.0)
  wait(300ms)
  expect drops(tab, "Waxed down") > 0 and drops(tab, "Foam") == 0
  rows = tab.texts(css(".ledger dt"))
  expect rows[..7].sum(row => drops(tab, row)) == 4663 and drops(tab, "Drops of dark") == 4663
}

// Slides the pointer over fresh ink, and says whether that made more foam.
fn is_pouring_soap(tab: BrowserTab) -> Bool {
  before = drops(tab, "Foam")
  point(tab, 280.0, 500.0)
  wait(300ms)
  drops(tab, "Foam") > before
}

test "pouring follows a drag, and stops when the button is let go, even over the tray" {
  tab = open_tower()
  tab.click("Soap")
  point(tab, -200.0, 0.0)
  tab.pointer_down()
  point(tab, 730.0, 400.0)
  is_held = each(true, false)
  if not is_held { tab.pointer_up() }
  expect is_pouring_soap(tab) == is_held
}

test "lifting an earlier finger doesn't stop a later one from pouring" {
  tab = open_tower()
  tab.click("Soap")
  tab.finger_down(css("canvas"), 100.0, 100.0)
  tab.finger_down(css("canvas"), 150.0, 100.0, finger: 2)
  tab.finger_up()
  tab.finger_move(css("canvas"), 620.0, 640.0, finger: 2)
  wait(300ms)
  expect drops(tab, "Foam") > 0
}

test "a press on a window opens it without pouring, and a second shuts it" {
  tab = open_tower()
  all_shut = "The dark has nowhere to go. Press a red window to let it out."
  tab.click("Soap")
  click_at(tab, 10.0, 528.0)
  wait(500ms)
  expect drops(tab, "Night sky") > 0 and drops(tab, "Foam") == 0 and not tab.is_visible(all_shut)
  click_at(tab, 10.0, 528.0)
  expect tab.is_visible(all_shut)
}

test "on a phone, everything fits and a finger can open a window" {
  tab = open_tower()
  (width, height) = each((390, 800), (320, 568), (844, 390))
  tab.resize(width, height)
  wait(200ms)
  expect not tab.overflows_horizontally(css("html"))
  last_button = tab.bounding_box("Start over")
  expect last_button.y + last_button.height <= F64(height)

  // The lobby's west window is 252 units from the middle, and 62 from the bottom.
  stage = tab.bounding_box(css("canvas"))
  scale = min(stage.width / 600.0, stage.height / 892.0)
  tab.finger_down(css("canvas"), stage.width / 2.0 - 252.0 * scale, stage.height - 62.0 * scale)
  tab.finger_up()
  wait(300ms)
  tab.resize(1200, 892)
  expect drops(tab, "Night sky") > 0
}

// Looks along a line for a cleaner's red cap.
fn find_cap(tab: BrowserTab, left: F64, y: F64) -> F64? {
  List.filled_by(24, step => left + 3.0 * F64(step)).first_where(x => is_red(tab, x, y))
}

test "the glove lifts the lobby's cleaner to where the pointer is" {
  tab = open_tower()
  tab.click("Glove")
  cap = find_cap(tab, 215.0, 682.0) else panic("there's no cleaner in the lobby")
  expect find_cap(tab, 215.0, 254.0) is none

  point(tab, cap, 700.0)
  tab.pointer_down()
  point(tab, 245.0, 260.0)
  wait(600ms)
  expect find_cap(tab, 215.0, 682.0) is none and find_cap(tab, 215.0, 254.0) is not none
}

// The smallest of these is a laptop's browser that's zoomed to 400%.
test "a window of any shape has a picture at least 240 pixels tall, and no sideways scroll" {
  set_time_limit(120s)
  tab = open_tower()
  for width in [320, 427, 480, 559, 560, 700, 1024, 1025] {
    for height in [180, 256, 320, 450, 576, 577, 900] {
      tab.resize(width, height)
      stage = tab.bounding_box(css("canvas"))

      // The tower, its spire and its shutters take up 600 units by 892.
      expect min(stage.height, stage.width * 892.0 / 600.0) >= 240.0
      expect not tab.overflows_horizontally(css("html"))
    }
  }
}

test "soap can be poured with only a keyboard" {
  tab = open_tower()
  for key in ["tab", "2", "space"] { tab.press(key) }
  wait(300ms)
  expect drops(tab, "Foam") > 0
}

// Each press of an arrow moves the keyboard's aim by 8 units, from here.
const first_aim = (252.0, 364.0)

fn steer(tab: BrowserTab, from: (F64, F64), to: (F64, F64)) {
  for (distance, back, on) in [(to.0 - from.0, "left", "right"), (to.1 - from.1, "up", "down")] {
    for _ in 0..(distance.abs() / 8.0).to_int_clamped() {
      tab.press(if distance < 0.0 { back } else { on })
    }
  }
}

test "the keyboard opens each window by itself, all the way round the tower" {
  set_time_limit(5m)
  tab = open_tower()
  tab.press("tab")
  var from = first_aim
  for window in [0, 2, 4, 6, 8, 10, 12, 14, 16, 18, 19, 17, 15, 13, 11, 9, 7, 5, 3, 1] {
    pane = tower.openings[window].area
    to = (pane.left + 4.0, pane.top + 4.0)
    steer(tab, from, to)
    from = to
    expect tab.is_visible("Open all windows")

    tab.key_down("enter")
    tab.key_repeat("enter")
    tab.key_up("enter")
  }

  expect tab.is_visible("Shut all windows")
}

test "the keyboard pours along its path, until Space is let go or the focus leaves" {
  set_time_limit(120s)
  tab = open_tower()
  for key in ["tab", "2"] { tab.press(key) }
  tab.key_down("space")
  ending = each("held", "let go", "left")
  if ending == "let go" { tab.key_up("space") }
  if ending == "left" {
    for key in ["tab", "shift+tab"] { tab.press(key) }
  }

  wait(300ms)
  before = drops(tab, "Foam")
  steer(tab, first_aim, (284.0, 444.0))
  wait(300ms)
  expect before > 0 and (drops(tab, "Foam") > before) == (ending == "held")
}

test "the keyboard carries the lobby's cleaner upstairs" {
  set_time_limit(120s)
  tab = open_tower()
  for key in ["tab", "5"] { tab.press(key) }
  cap = find_cap(tab, 215.0, 682.0) else panic("there's no cleaner in the lobby")
  expect find_cap(tab, 215.0, 574.0) is none

  steer(tab, first_aim, (cap, 700.0))
  tab.key_down("space")
  steer(tab, (cap, 700.0), (cap, 580.0))
  wait(600ms)
  expect find_cap(tab, 215.0, 682.0) is none and find_cap(tab, 215.0, 574.0) is not none
}

test "the keyboard's aim shows against the ink, until the mouse takes over" {
  tab = open_tower()
  expect lightness(tab, 252.0, 364.0) < 40
  tab.press("tab")
  wait(70ms)
  expect lightness(tab, 252.0, 364.0) > 200

  steer(tab, first_aim, (284.0, 356.0))
  wait(70ms)
  tab.screenshot("aiming")
  expect lightness(tab, 252.0, 364.0) < 40 and lightness(tab, 284.0, 356.0) > 200
  expect tab.is_visible(css(".hint"))

  click_at(tab, -200.0, 200.0)
  wait(70ms)
  expect lightness(tab, 284.0, 356.0) < 40 and not tab.is_visible(css(".hint"))
}
