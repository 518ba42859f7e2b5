import test_tabs { BoundingBox, BrowserTab, css, wait }
import ./helpers { clock, open_tower, start_shift }

with test_tabs

fn verdict(tab: BrowserTab) -> List<Text> { tab.texts(css(".result h2")) }

// The card comes up in the last frame of this wait.
fn run_to_deadline(tab: BrowserTab, time_left: Duration) {
  helpers.wait_in_small_window(tab, time_left - 200ms)
  while verdict(tab).is_empty() { wait(10ms) }
}

fn middle(box: BoundingBox) -> (F64, F64) { (box.x + box.width / 2.0, box.y + box.height / 2.0) }

// Clicks whatever is at this point of the window.
fn click_spot(tab: BrowserTab, spot: (F64, F64)) {
  tab.point_at(css("main"), spot.0, spot.1)
  tab.pointer_down()
  tab.pointer_up()
}

test "a late click for Night leaves the last card up, and a later click or a key works" {
  set_time_limit(10m)
  tab = open_tower()
  start_shift(tab, "Lights Out")
  night = middle(tab.bounding_box("Night"))
  run_to_deadline(tab, 60s)
  wait(200ms)
  click_spot(tab, night)
  expect verdict(tab) == ["Out of time"]
  wait(1s)
  tab.click("Overtime")
  expect verdict(tab).is_empty() and clock(tab) == "+0:00"

  for label in ["Start over", "Restart the shift", "Start the shift"] { tab.click(label) }
  run_to_deadline(tab, 60s)
  wait(1.2s)
  tab.click("Try again")
  expect tab.texts(css("dialog h2")) == ["Lights Out"]

  tab.click("Start the shift")
  run_to_deadline(tab, 60s)
  for key in ["tab", "enter"] { tab.press(key) }
  expect verdict(tab).is_empty() and clock(tab) == "+0:00"
}
