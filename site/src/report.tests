import test_tabs { BrowserTab, css, wait }
import ./helpers { click_at, clock, drops, open_tower, start_shift, wait_in_small_window }
import ./rules/tower

with test_tabs

test "the report says that the dark is below a skylight, until a lobby window is open too" {
  tab = open_tower()
  click_at(tab, 80.0, 4.0)
  expect tab.texts(css(".news"))
    == ["Some of the dark is below every open window. Open a lower one, or raise it with soap."]

  click_at(tab, 4.0, 688.0)
  expect tab.texts(css(".news"))
    == ["A room lights up when its last drop is gone. Pour in some help."]

  click_at(tab, 80.0, 4.0)
  click_at(tab, 4.0, 688.0)
  expect tab.texts(css(".news"))
    == ["The dark has nowhere to go. Press a red window to let it out."]
}

test "a small screen shows the drops in the tower and the sky, and the picture stays put" {
  set_time_limit(5m)
  tab = open_tower()
  (width, height) = each((1024, 768), (390, 844), (844, 390))
  tab.resize(width, height)
  expect tab.is_visible("4,663 in the tower") and tab.is_visible("0 in the sky")
  stage = tab.bounding_box(css("canvas"))

  tab.click("Open all windows")
  wait(8s)
  tab.click("Pause")
  tab.screenshot("totals-{width}")
  expect tab.bounding_box(css("canvas")) == stage
  shown = tab.texts(css(".totals span"))

  tab.resize(1200, 892)
  sky = drops(tab, "Night sky")
  expect 1000 < sky < 4663
  expect shown == ["{(4663 - sky).with_commas()} in the tower", "{sky.with_commas()} in the sky"]
}

// Where the picture is in windows on both sides of each breakpoint, and of each line's wrapping.
fn places_of_picture(tab: BrowserTab) -> List<(F64, F64, F64, F64)> {
  [320, 340, 375, 400, 401, 480, 560, 620, 1024, 1025].flat_map(width => {
    [180, 576, 577, 900].map(height => {
      tab.resize(width, height)
      expect tab.is_visible(css(".totals")) != tab.is_visible(css(".ledger"))
      stage = tab.bounding_box(css("canvas"))
      (stage.x, stage.y, stage.width, stage.height)
    })
  })
}

test "a window of any shape has the ledger or the totals, and the longest line moves nothing" {
  set_time_limit(5m)
  tab = open_tower()
  before = places_of_picture(tab)
  tab.resize(1200, 892)
  click_at(tab, 80.0, 4.0)
  expect tab.is_visible(News.too_low.line)
  expect places_of_picture(tab) == before
}

test "the totals cost the picture a line of text at most" {
  set_time_limit(120s)
  tab = open_tower()

  // The last number is the picture's height with no totals. A line is 18.3 pixels.
  for (width, height, bare) in [
    (1024, 768, 557.1), (430, 932, 721.1), (390, 844, 633.1), (375, 667, 456.1), (320, 568, 338.8),
    (844, 390, 390.0),
  ] {
    tab.resize(width, height)
    expect tab.bounding_box(css("canvas")).height >= bare - 18.3
  }
}

test "a shift's report gives its goal and progress, and none of free play's advice" {
  tab = open_tower()
  start_shift(tab, "Last Tuesday")
  tab.press("w")
  stains = drops(tab, "Dried on")
  expect tab.texts(css(".news, .progress")) == ["Get the tower spotless.", "{stains} drops to go"]
}

test "Lights Out's report counts the rooms and the seconds, and a stray drop undoes them" {
  set_time_limit(120s)
  tab = open_tower()
  start_shift(tab, "Lights Out")
  wait(200ms)
  for number, room in tower.rooms {
    frame = helpers.color(tab, room.area.middle_x(), room.area.top + 2.0)
    expect (frame.b > frame.r + 80) == (number is 3 | 11 | 16)
  }

  click_at(tab, 72.0, 604.0)
  expect tab.texts(css(".progress")) == ["1 of 3 unlit, 24 of 24 lit", "Held for 0.0 s"]
  click_at(tab, 440.0, 444.0)
  click_at(tab, 272.0, 284.0)
  wait(2s)
  expect tab.texts(css(".progress")) == ["3 of 3 unlit, 24 of 24 lit", "Held for 2.0 s"]
  click_at(tab, 272.0, 684.0)
  expect tab.texts(css(".progress")) == ["3 of 3 unlit, 23 of 24 lit", "Held for 0.0 s"]
}

test "the clock turns red as soon as it reads 0:10" {
  set_time_limit(5m)
  tab = open_tower()
  start_shift(tab, "Lights Out")
  wait_in_small_window(tab, 49.2s)
  expect clock(tab) == "0:11"

  // At this rate, every tick is shown.
  tab.set_frame_rate(60)
  while clock(tab) == "0:11" {
    expect tab.count(css(".nearly-up")) == 0
    wait(10ms)
  }

  expect tab.texts(css(".clock.nearly-up")) == ["0:10"]
}
