import test_tabs { BrowserTab, css, wait }
import ./helpers {
  click_at, clock, drops, open_card, open_tower, put_lights_out, start_shift, wait_in_small_window,
}

with test_tabs

fn result(tab: BrowserTab) -> List<Text> { tab.texts(css(".result h2, .result .details")) }

test "opening every window and waiting loses a shift, and the card says what was left" {
  set_time_limit(15m)
  job = each(Shift.all)
  tab = open_tower()
  start_shift(tab, job.title)
  tab.press("w")
  tab.resize(320, 180)
  for _ in 0..job.seconds / 5 {
    expect result(tab).is_empty()
    figures = tab.texts(css(".totals b")).map(text => text.replace(",", "").to_int() else 0)
    expect figures.sum() == 4663
    wait(5s)
  }

  in_tower = tab.texts(css(".totals b"))[0]
  undone = if job == :lights_out {
    "0 of 3 marked rooms were unlit, and 24 of 24 others lit."
  } else {
    "{in_tower} drops were still in the tower."
  }

  expect result(tab) == ["Out of time", undone] and clock(tab) == "0:00"
  expect tab.texts(css(".best")) == ["No best time"] and tab.stored_keys(:local).is_empty()
}

test "a win's card gives its time, stays put under late presses, and leads on" {
  set_time_limit(5m)
  tab = open_tower()
  start_shift(tab, "Lights Out")
  wait(200ms)
  put_lights_out(tab)
  wait_in_small_window(tab, 10s)
  won: List<Text> = ["Won in 0:10.2", "Left over: Wax 4.4 s, Banana 6, Night 2.7 s."]
  expect result(tab) == won and tab.is_focused(css(".result"))

  for key in ["space", "enter", "7", "w"] { tab.press(key) }
  click_at(tab, 272.0, 684.0)
  wait(1s)
  expect result(tab) == won and drops(tab, "Night sky") == 4660 and clock(tab) == "0:50"

  (tabs, card) = each((1, ["Lights Out"]), (2, ["Bubble Bath"]), (3, List<Text>()))
  tab.focus(css(".result"))
  for _ in 0..tabs { tab.press("tab") }
  tab.press("enter")
  expect tab.texts(css("dialog h2")) == card and result(tab).is_empty()
  expect drops(tab, "Night sky") == [4663, 4294, 0][tabs - 1]
}

test "ten seconds that are cut short by the deadline lose, and the card says by how much" {
  set_time_limit(5m)
  tab = open_tower()
  start_shift(tab, "Lights Out")
  wait_in_small_window(tab, 50.2s)
  put_lights_out(tab)
  wait_in_small_window(tab, 10s)
  expect result(tab) == ["Out of time", "The rooms were right, but only for 9.8 s of the ten."]
}

// Each match is wholly in the window, and has nothing that spills out of it sideways.
fn expect_readable(tab: BrowserTab, selector: Str, width: Int, height: Int) {
  expect not tab.overflows_horizontally(css(selector))
  for box in tab.bounding_boxes(css(selector)) {
    expect box.x >= 0.0 and box.x + box.width <= F64(width) + 0.5
    expect box.y >= 0.0 and box.y + box.height <= F64(height) + 0.5
  }
}

test "on a phone nothing is cut off, and the picture stays put from card to card" {
  set_time_limit(10m)
  tab = open_tower()
  (width, height) = each((390, 844), (844, 390), (320, 568))
  tab.resize(width, height)
  for job in Shift.all {
    tab.click(if job == :bubble_bath { "Shifts" } else { "Other shifts" })
    expect_readable(tab, `dialog[aria-label="Shifts"], .shifts li`, width, height)
    tab.click(css(".shifts button", text: job.title))
    expect_readable(tab, "dialog, dialog footer, .report, .job, .tools button", width, height)
  }

  stage = tab.bounding_box(css("canvas"))
  tab.click("Start the shift")
  tab.finger_down(css("canvas"), 5.0, 5.0)
  for _ in 0..12 {
    expect_readable(tab, ".clock, .report, .job, .tools button, .left, .controls", width, height)
    expect tab.bounding_box(css("canvas")) == stage
    wait(5s)
  }

  tab.screenshot("lost-{width}")
  expect_readable(tab, ".result, .result button, .clock", width, height)
  expect tab.bounding_box(css("canvas")) == stage
  expect not tab.bounding_box(css(".result")).overlaps(stage)
}
