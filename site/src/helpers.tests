// Steps and readings for page tests, in the tower's own units.
import test_tabs { BrowserTab, TestColor, css, open_blank_tab, wait }

// In a window of this size a unit is one pixel, and the tower's corner is at (344, 142).
pub fn open_tower(has_touch_screen: Bool = false) -> BrowserTab {
  tab = open_blank_tab()
  if has_touch_screen { tab.add_touch_screen() }
  tab.resize(1200, 892)
  tab.set_frame_rate(15)
  tab.visit("/")
  wait(200ms)
  tab
}

pub fn color(tab: BrowserTab, x: F64, y: F64) -> TestColor {
  tab.color_at(css("canvas"), x + 344.0, y + 142.0)
}

// How light the canvas is at a point, from 0 to 255.
pub fn lightness(tab: BrowserTab, x: F64, y: F64) -> Int { color(tab, x, y).g }

pub fn point(tab: BrowserTab, x: F64, y: F64) { tab.point_at(css("canvas"), x + 344.0, y + 142.0) }

pub fn click_at(tab: BrowserTab, x: F64, y: F64) {
  point(tab, x, y)
  tab.pointer_down()
  tab.pointer_up()
}

// The average lightness of a row of points across the sky.
pub fn sky_lightness(tab: BrowserTab, y: F64) -> Int {
  [-300.0, -200.0, -100.0, 0.0, 100.0, 400.0, 500.0, 800.0].sum(x => lightness(tab, x, y)) / 8
}

// The figure beside a heading in the ledger.
pub fn drops(tab: BrowserTab, heading: Str) -> Int {
  row = tab.texts(css(".ledger dt")).find(heading) else panic("the ledger has no such heading")
  tab.texts(css(".ledger dd"))[row].replace(",", "").to_int() else panic("that isn't a number")
}

pub fn is_red(tab: BrowserTab, x: F64, y: F64) -> Bool {
  seen = color(tab, x, y)
  seen.r > seen.g + 100
}

// Whether there's red on both sides of a drop that has just been poured at this point. A cleaner's
// cap is too narrow to pass for that.
pub fn has_ring(tab: BrowserTab, x: F64, y: F64) -> Bool {
  reds = List.filled_by(19, step => x - 18.0 + 2.0 * F64(step)).filter(at => is_red(tab, at, y))
  (reds.last() else x) - (reds.first() else x) >= 14.0
}

pub fn rooms_lit(tab: BrowserTab) -> Int {
  tab.texts(css(".score strong"))[0].to_int() else panic("that isn't a number")
}

// Goes to a shift's card from a game that isn't under way.
pub fn open_card(tab: BrowserTab, title: Str) {
  tab.click("Shifts")
  tab.click(css(".shifts button", text: title))
}

pub fn start_shift(tab: BrowserTab, title: Str) {
  open_card(tab, title)
  tab.click("Start the shift")
}

// A last card takes no clicks in its first second.
pub fn click_on_card(tab: BrowserTab, label: Str) {
  wait(1s)
  tab.click(label)
}

pub fn clock(tab: BrowserTab) -> Text { tab.texts(css(".clock"))[0] }

// What the tray says is left of a supply, which goes by its name in the code.
pub fn left_of(tab: BrowserTab, tool: Str) -> Text { tab.texts(css(".tool-{tool} .left"))[0] }

// In a window of this size the picture is too small to be slow.
pub fn wait_in_small_window(tab: BrowserTab, time: Duration) {
  tab.resize(320, 180)
  wait(time)
  tab.resize(1200, 892)
}

// Inks Lights Out's three rooms and waxes the ink down, which wins it ten seconds after it begins.
pub fn put_lights_out(tab: BrowserTab) {
  for key in ["7", "3", "3"] {
    tab.press(key)
    for (x, y) in [(72.0, 614.0), (440.0, 454.0), (272.0, 294.0)] { click_at(tab, x, y) }
  }
}
