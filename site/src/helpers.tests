// Steps and readings for page tests, in the tower's own units.
import test_tabs { BrowserTab, TestColor, css, open_blank_tab, wait }

// Where the tower's corner is on the canvas, and how many pixels a unit takes.
pub data Framing { left: F64, top: F64, scale: F64 }

// These go with windows of 1,200 by 892 and of 844 by 446.
pub const full_size = Framing { left: 344.0, top: 142.0, scale: 1.0 }
pub const half_size = Framing { left: 102.0, top: 71.0, scale: 0.5 }

fn Framing.pixel(self, x: F64, y: F64) -> (F64, F64) { (@left + x * @scale, @top + y * @scale) }

pub fn open_tower(has_touch_screen: Bool = false) -> BrowserTab {
  tab = open_blank_tab()
  if has_touch_screen { tab.add_touch_screen() }
  tab.resize(1200, 892)
  tab.set_frame_rate(15)
  tab.visit("/")
  wait(200ms)
  tab
}

pub fn color(tab: BrowserTab, x: F64, y: F64, framing: Framing = full_size) -> TestColor {
  (across, down) = framing.pixel(x, y)
  tab.color_at(css("canvas"), across, down)
}

// How light the canvas is at a point, from 0 to 255.
pub fn lightness(tab: BrowserTab, x: F64, y: F64) -> Int { color(tab, x, y).g }

pub fn point(tab: BrowserTab, x: F64, y: F64, framing: Framing = full_size) {
  (across, down) = framing.pixel(x, y)
  tab.point_at(css("canvas"), across, down)
}

pub fn click_at(tab: BrowserTab, x: F64, y: F64) {
  point(tab, x, y)
  tab.pointer_down()
  tab.pointer_up()
}

// The average lightness of a row of points across the sky.
pub fn sky_lightness(tab: BrowserTab, y: F64) -> Int {
  [-300.0, -200.0, -100.0, 0.0, 100.0, 400.0, 500.0, 800.0].sum(x => lightness(tab, x, y)) / 8
}

// What these slips say, and a grid of points in the tower that's fine enough to catch the crew.
pub fn appearance(tab: BrowserTab, slips: Str, framing: Framing) -> (List<Text>, List<Int>) {
  points = List.filled_by(9 * 64, n => (4.0 + 8.0 * F64(n % 64), 60.0 + 80.0 * F64(n / 64)))
  (tab.texts(css(slips)), points.map(((x, y)) => color(tab, x, y, framing: framing).g))
}

// The figure beside a heading in the ledger.
pub fn drops(tab: BrowserTab, heading: Str) -> Int {
  row = tab.texts(css(".ledger dt")).find(heading) else panic("the ledger has no such heading")
  tab.texts(css(".ledger dd"))[row].replace(",", "").to_int() else panic("that isn't a number")
}

pub fn is_red(tab: BrowserTab, x: F64, y: F64) -> Bool {
  seen = color(tab, x, y)
  seen.r > seen.g + 100
}

// Whether there's red on both sides of a drop that has just been poured at this point. A cleaner's
// cap is too narrow to pass for that.
pub fn has_ring(tab: BrowserTab, x: F64, y: F64) -> Bool {
  reds = List.filled_by(19, step => x - 18.0 + 2.0 * F64(step)).filter(at => is_red(tab, at, y))
  (reds.last() else x) - (reds.first() else x) >= 14.0
}

pub fn rooms_lit(tab: BrowserTab) -> Int {
  tab.texts(css(".score strong"))[0].to_int() else panic("that isn't a number")
}

// Goes to a shift's card from a game that isn't under way.
pub fn open_card(tab: BrowserTab, title: Str) {
  tab.click("Shifts")
  tab.click(css(".shifts button", text: title))
}

pub fn start_shift(tab: BrowserTab, title: Str) {
  open_card(tab, title)
  tab.click("Start the shift")
}

// All that a shift's last card says. Its `details` end with the `shortage`, if it has one.
pub data LastCard { verdict: Text, best: Text, details: Text, shortage: Text?, buttons: List<Text> }

pub const usual_buttons: List<Text> = ["Try again", "Next shift", "Free play"]

pub fn has_last_card(tab: BrowserTab) -> Bool { tab.count(css(".result")) > 0 }

pub fn last_card(tab: BrowserTab) -> LastCard {
  [verdict, best, details] = tab.texts(css(".result h2, .result .best, .result .details"))
    else panic("there's no whole last card")
  shortages = tab.texts(css(".result .shortage"))
  expect shortages.size <= 1
  buttons = tab.texts(css(".result button"))
  LastCard { verdict, best, details, shortage: shortages.first(), buttons }
}

// A last card takes no clicks in its first second.
pub fn click_on_card(tab: BrowserTab, label: Str) {
  wait(1s)
  tab.click(label)
}

pub fn clock(tab: BrowserTab) -> Text { tab.texts(css(".clock"))[0] }

// The report's line in a shift, which is the goal unless overtime may be hopeless.
pub fn goal(tab: BrowserTab) -> List<Text> { tab.texts(css(".news")) }

// The label of the supply that's picked in the tray.
pub fn picked(tab: BrowserTab) -> Text? {
  tab.attribute(css(".tools [aria-pressed=true]"), "aria-label")
}

// What the tray says is left of a supply, which goes by its name in the code.
pub fn left_of(tab: BrowserTab, tool: Str) -> Text { tab.texts(css(".tool-{tool} .left"))[0] }

// In a window of this size the picture is too small to be slow.
pub fn wait_in_small_window(tab: BrowserTab, time: Duration) {
  tab.resize(320, 180)
  wait(time)
  tab.resize(1200, 892)
}

// Inks Lights Out's three rooms and waxes the ink down, which wins it ten seconds after it begins.
pub fn put_lights_out(tab: BrowserTab) {
  for key in ["7", "3", "3"] {
    tab.press(key)
    for (x, y) in [(72.0, 614.0), (440.0, 454.0), (272.0, 294.0)] { click_at(tab, x, y) }
  }
}
