import test_tabs { BoundingBox, BrowserTab, css, wait }
import ./helpers {
  click_at, clock, has_last_card, last_card, left_of, open_card, open_tower, put_lights_out,
  start_shift, wait_in_small_window,
}
import ./rules/game { Phase }

with test_tabs

// The card comes up in the last frame of this wait.
fn run_to_deadline(tab: BrowserTab, time_left: Duration) {
  wait_in_small_window(tab, time_left - 200ms)
  while not has_last_card(tab) { wait(10ms) }
}

fn middle(box: BoundingBox) -> (F64, F64) { (box.x + box.width / 2.0, box.y + box.height / 2.0) }

type Pointer = mouse | finger

// These press whatever is at a point of the window.
fn Pointer.go_down(self, tab: BrowserTab, spot: (F64, F64)) {
  if self == :finger { return tab.finger_down(css("main"), spot.0, spot.1) }
  tab.point_at(css("main"), spot.0, spot.1)
  tab.pointer_down()
}

fn Pointer.come_up(self, tab: BrowserTab) {
  if self == :finger { tab.finger_up() } else { tab.pointer_up() }
}

fn Pointer.click(self, tab: BrowserTab, spot: (F64, F64)) {
  @go_down(tab, spot)
  @come_up(tab)
}

test "a late click for Night leaves the last card up, and a later click or a key works" {
  set_time_limit(10m)
  tab = open_tower()
  start_shift(tab, "Lights Out")
  night = middle(tab.bounding_box("Night"))
  run_to_deadline(tab, 60s)
  wait(200ms)
  Pointer.mouse.click(tab, night)
  expect last_card(tab).verdict == "Out of time"
  wait(1s)
  tab.click("Overtime")
  expect not has_last_card(tab) and clock(tab) == "+0:00"

  for label in ["Start over", "Restart the shift", "Start the shift"] { tab.click(label) }
  run_to_deadline(tab, 60s)
  wait(1.2s)
  tab.click("Try again")
  expect tab.texts(css("dialog h2")) == ["Lights Out"]

  tab.click("Start the shift")
  run_to_deadline(tab, 60s)
  for key in ["tab", "enter"] { tab.press(key) }
  expect not has_last_card(tab) and clock(tab) == "+0:00"
}

// Plays Lights Out until a last card of this kind is half a second away.
fn come_close_to(tab: BrowserTab, ending: Phase) {
  start_shift(tab, "Lights Out")
  if ending != :won { wait_in_small_window(tab, 59.5s) }
  if ending == :lost { return }
  if ending == :finished {
    wait(2s)
    tab.click("Overtime")
  }

  put_lights_out(tab)
  wait_in_small_window(tab, 9.5s)
}

test "no press that begins before a last card is a second old does anything to its buttons" {
  set_time_limit(10m)
  (ending, pointer) = (each(Phase.won, :lost, :finished), each(Pointer.all))
  tab = open_tower()
  come_close_to(tab, ending)
  pointer.go_down(tab, middle(tab.bounding_box("Night")))
  while not has_last_card(tab) { wait(10ms) }
  card = tab.screen()
  pointer.come_up(tab)
  expect tab.screen() == card

  // A button that took the focus would be set off by a last press of Space.
  spots = tab.bounding_boxes(css(".result button")).map(middle)
  for delay in [0s, 500ms, 450ms] {
    wait(delay)
    for spot in spots {
      pointer.click(tab, spot)
      expect tab.screen() == card and tab.is_focused(css(".result"))
    }
  }

  pointer.go_down(tab, spots[0])
  wait(100ms)
  pointer.come_up(tab)
  expect tab.screen() == card

  pointer.click(tab, spots[0])
  expect not has_last_card(tab)
}

test "a double click on Start the shift drops no lamp, but a later click there does" {
  set_time_limit(120s)
  tab = open_tower()
  open_card(tab, "Last Tuesday")
  spot = middle(tab.bounding_box("Start the shift"))
  tab.click("Start the shift")
  wait(150ms)
  Pointer.mouse.click(tab, spot)
  wait(550ms)
  expect tab.count(css("dialog")) == 0 and left_of(tab, "lamp") == "30"
  Pointer.mouse.click(tab, spot)
  expect left_of(tab, "lamp") == "29"
  wait(500ms)
  expect clock(tab) == "1:59"
}

test "a double click on Start the shift pours no soap, and the skylights open at once" {
  set_time_limit(120s)
  tab = open_tower()
  open_card(tab, "Bubble Bath")
  spot = middle(tab.bounding_box("Start the shift"))
  tab.click("Start the shift")
  wait(150ms)
  Pointer.mouse.click(tab, spot)
  wait(150ms)
  for skylight in [80.0, 432.0] { click_at(tab, skylight, 4.0) }
  expect left_of(tab, "soap") == "90.0 s" and tab.is_visible("Shut all windows")
}

// All that a press could change at once, whether it lands on the tower, the tray or the controls.
fn choices(tab: BrowserTab) -> (List<Text>, Int, Bool) {
  (
    tab.texts(css(".tray, .windows")),
    tab.count(css(`dialog, [aria-label="Resume"]`)),
    tab.is_focused(css("canvas")),
  )
}

// On a phone that's on its side, the button is over the tray and the controls.
test "for half a second, no press where Start the shift was does anything, whatever is there" {
  set_time_limit(10m)
  (title, width, height) = each(
    ("Lights Out", 1200, 892),
    ("Rush Job", 390, 844),
    ("Bubble Bath", 844, 390),
    ("Last Tuesday", 320, 568),
  )

  pointer = each(Pointer.all)
  tab = open_tower()
  tab.resize(width, height)
  open_card(tab, title)
  BoundingBox { x, y, width: across, height: down } = tab.bounding_box("Start the shift")
  if pointer == :finger { tab.tap("Start the shift") } else { tab.click("Start the shift") }
  before = choices(tab)
  expect before.1 == 0 and before.2

  spots = [x + 0.5, x + across - 0.5].flat_map(at => [(at, y + 0.5), (at, y + down - 0.5)])
  for delay in [0s, 450ms] {
    wait(delay)
    for spot in spots {
      pointer.click(tab, spot)
      expect choices(tab) == before
    }
  }

  // Nor does one that's held until after that.
  pointer.go_down(tab, spots[0])
  wait(100ms)
  pointer.come_up(tab)
  expect choices(tab) == before

  for spot in spots { pointer.click(tab, spot) }
  expect choices(tab) != before
}

test "presses just beside Start the shift, and keys, work at once" {
  set_time_limit(120s)
  tab = open_tower()
  open_card(tab, "Last Tuesday")
  box = tab.bounding_box("Start the shift")
  (x, y) = middle(box)
  tab.click("Start the shift")
  Pointer.mouse.click(tab, (x, y))
  tab.press("space")
  for side in [-1.0, 1.0] {
    Pointer.mouse.click(tab, (x + side * (box.width / 2.0 + 3.0), y))
    Pointer.mouse.click(tab, (x, y + side * (box.height / 2.0 + 3.0)))
  }

  expect left_of(tab, "lamp") == "25"
}

test "a shift that's started by a key takes a press where the button was at once" {
  set_time_limit(120s)
  tab = open_tower()
  open_card(tab, "Last Tuesday")
  spot = middle(tab.bounding_box("Start the shift"))
  tab.press(each("enter", "space", "escape"))
  Pointer.mouse.click(tab, spot)
  expect left_of(tab, "lamp") == "29"
}
