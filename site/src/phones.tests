// A shift's cards, report and tray fit on a phone, and none of them moves the picture.
import test_tabs { BoundingBox, BrowserTab, css, wait }
import ./helpers {
  click_on_card, clock, goal, has_last_card, last_card, left_of, open_tower, put_lights_out,
  start_shift, usual_buttons, wait_in_small_window,
}
import ./rules/shift { Shift }

with test_tabs

// Each match is wholly in the window, and has nothing that spills out of it sideways.
fn expect_readable(tab: BrowserTab, selector: Str, width: Int, height: Int) {
  expect not tab.overflows_horizontally(css(selector))
  for box in tab.bounding_boxes(css(selector)) {
    expect box.x >= 0.0 and box.x + box.width <= F64(width) + 0.5
    expect box.y >= 0.0 and box.y + box.height <= F64(height) + 0.5
  }
}

test "on a phone nothing is cut off, and the picture stays put from card to card" {
  set_time_limit(10m)
  tab = open_tower()
  (width, height) = each((390, 844), (844, 390), (320, 568))
  tab.resize(width, height)
  for job in Shift.all {
    tab.click(if job == :bubble_bath { "Shifts" } else { "Other shifts" })
    expect_readable(tab, `dialog[aria-label="Shifts"], .shifts li`, width, height)
    tab.click(css(".shifts button", text: job.terms.title))
    expect_readable(tab, "dialog, dialog footer, .report, .job, .tools button", width, height)
  }

  stage = tab.bounding_box(css("canvas"))
  tab.click("Start the shift")
  tab.finger_down(css("canvas"), 5.0, 5.0)
  for _ in 0..12 {
    expect_readable(tab, ".clock, .report, .job, .tools button, .left, .controls", width, height)
    expect tab.bounding_box(css("canvas")) == stage
    wait(5s)
  }

  tab.screenshot("lost-{width}")
  expect_readable(tab, ".result, .result button, .clock", width, height)
  expect tab.bounding_box(css("canvas")) == stage
  expect not tab.bounding_box(css(".result")).overlaps(stage)
}

const phones: List<(Int, Int)> = [(390, 844), (844, 390), (320, 568)]

// Where the picture is on each phone, on all of which what `selector` matches has to be readable.
fn places_on_phones(tab: BrowserTab, selector: Str, picture: Str) -> List<BoundingBox> {
  places = phones.map(((width, height)) => {
    tab.resize(width, height)
    wait(70ms)
    tab.screenshot("{picture}-{width}")
    expect_readable(tab, "html, .report, h1, .clock, .score, .totals, .controls", width, height)
    expect_readable(tab, selector, width, height)
    expect not tab.bounding_box(css(".clock")).overlaps(tab.bounding_box(css(".score")))
    tab.bounding_box(css("canvas"))
  })

  tab.resize(320, 180)
  places
}

// Last Tuesday has the longest title, and with its skylights shut it never ends.
test "on a phone Overtime can be pressed, and the picture stays put for ten minutes of it" {
  set_time_limit(20m)
  tab = open_tower()
  start_shift(tab, "Last Tuesday")
  places = places_on_phones(tab, ".tools button", "in-time")
  wait(120s)
  expect places_on_phones(tab, ".result, .result button", "out-of-time") == places
  expect last_card(tab).buttons == ["Overtime"] + usual_buttons

  tab.resize(320, 568)
  wait(1s)
  tab.tap("Overtime")
  expect places_on_phones(tab, ".tools button", "overtime") == places
  wait(10m)
  expect places_on_phones(tab, ".tools button", "ten-minutes") == places and clock(tab) == "+10:00"
}

// Lights Out's cards have the most to say.
test "on a phone the picture stays put as overtime ends" {
  set_time_limit(10m)
  tab = open_tower()
  start_shift(tab, "Lights Out")
  wait_in_small_window(tab, 56s)
  put_lights_out(tab)
  places = places_on_phones(tab, ".tools button", "holding")
  wait(4s)
  expect places_on_phones(tab, ".result, .result button", "cut-short") == places
  click_on_card(tab, "Overtime")
  expect places_on_phones(tab, ".tools button", "holding-on") == places
  wait(6s)
  expect places_on_phones(tab, ".result, .result h2, .result button", "finished") == places
  expect last_card(tab).verdict == "Finished in 1:06.0"
}

// A touch screen has taller buttons, which leave a card the least room.
fn lose_with_nothing_left(job: Shift, line: Text?) {
  tab = open_tower(has_touch_screen: true)
  start_shift(tab, job.terms.title)
  tab.press("w")
  usual_goal = goal(tab)
  places = places_on_phones(tab, ".job, .news", "in-hand-{job.name}")

  // These presses miss the tower, and between them pour for over half of the shift.
  tab.point_at(css("canvas"), 2.0, 2.0)
  for _ in 0..30 {
    tab.pointer_down()
    wait(if job == :last_tuesday { 0s } else { Duration.from_ms(job.terms.seconds * 20) })
    tab.pointer_up()
  }

  expect left_of(tab, job.first_tool().name) == "None left" and goal(tab) == usual_goal
  while not has_last_card(tab) { wait(1s) }
  wait(1s)
  expect last_card(tab).shortage == line and goal(tab) == usual_goal
  expect places_on_phones(tab, ".result, .result p, .result button", "spent-{job.name}") == places

  tab.resize(320, 568)
  tab.tap("Overtime")
  expect goal(tab) == [line else usual_goal[0]]
  expect places_on_phones(tab, ".job, .news", "hopeless-{job.name}") == places
}

test "Bubble Bath says when it's out of soap, and that moves nothing on a phone" {
  set_time_limit(15m)
  lose_with_nothing_left(:bubble_bath, "Out of soap. This may be hopeless.")
}

test "Last Tuesday says when it's out of lamps, and that moves nothing on a phone" {
  set_time_limit(15m)
  lose_with_nothing_left(:last_tuesday, "Out of lamps. This may be hopeless.")
}

test "Lights Out says when it's out of Night, and that moves nothing on a phone" {
  set_time_limit(15m)
  lose_with_nothing_left(:lights_out, "Out of Night. This may be hopeless.")
}

test "Rush Job says nothing when it's out of water, and that moves nothing on a phone" {
  set_time_limit(30m)
  lose_with_nothing_left(:rush_job, none)
}
