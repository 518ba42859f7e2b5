import test_tabs { BoundingBox, BrowserTab, css, wait }
import ./helpers {
  appearance, click_at, click_on_card, clock, drops, full_size, has_last_card, last_card, left_of,
  open_tower, put_lights_out, start_shift, usual_buttons, wait_in_small_window,
}

with test_tabs

test "opening every window and waiting loses a shift, and the card says what was left" {
  set_time_limit(15m)
  job = each(Shift.all)
  tab = open_tower()
  start_shift(tab, job.title)
  tab.press("w")
  tab.resize(320, 180)
  for _ in 0..job.seconds / 5 {
    expect not has_last_card(tab)
    figures = tab.texts(css(".totals b")).map(text => text.replace(",", "").to_int() else 0)
    expect figures.sum() == 4663
    wait(5s)
  }

  in_tower = tab.texts(css(".totals b"))[0]
  undone = if job == :lights_out {
    "0 of 3 marked rooms were unlit, and 24 of 24 others lit."
  } else {
    "{in_tower} drops were still in the tower."
  }

  card = last_card(tab)
  expect card.verdict == "Out of time" and card.details == undone and clock(tab) == "0:00"
  expect card.shortage is none
  expect card.best == "No best time" and tab.stored_keys(:local).is_empty()
}

test "a win's card gives its time, stays put under late presses, and leads on" {
  set_time_limit(5m)
  tab = open_tower()
  start_shift(tab, "Lights Out")
  wait(200ms)
  put_lights_out(tab)
  wait_in_small_window(tab, 10s)
  won = last_card(tab)
  expect won.details == "Left over: Wax 4.4 s, Banana 6, Night 2.7 s."
  expect won.verdict == "Won in 0:10.2" and tab.is_focused(css(".result"))

  for key in ["space", "enter", "7", "w"] { tab.press(key) }
  click_at(tab, 272.0, 684.0)
  wait(1s)
  expect last_card(tab) == won and drops(tab, "Night sky") == 4660 and clock(tab) == "0:50"

  (tabs, card) = each((1, ["Lights Out"]), (2, ["Bubble Bath"]), (3, List<Text>()))
  tab.focus(css(".result"))
  for _ in 0..tabs { tab.press("tab") }
  tab.press("enter")
  expect tab.texts(css("dialog h2")) == card and not has_last_card(tab)
  expect drops(tab, "Night sky") == [4663, 4294, 0][tabs - 1]
}

test "ten seconds that are cut short by the deadline lose, and the card says by how much" {
  set_time_limit(5m)
  tab = open_tower()
  start_shift(tab, "Lights Out")
  wait_in_small_window(tab, 50.2s)
  put_lights_out(tab)
  wait_in_small_window(tab, 10s)
  card = last_card(tab)
  expect card.verdict == "Out of time"
  expect card.details == "The rooms were right, but only for 9.8 s of the ten."
}

test "overtime takes up Bubble Bath where the deadline left it, and the clock counts up" {
  set_time_limit(15m)
  tab = open_tower()
  start_shift(tab, "Bubble Bath")
  tab.press("w")
  click_at(tab, 100.0, 700.0)
  wait_in_small_window(tab, 179s)
  tray = tab.texts(css(".tray"))
  wait(1s)
  expect last_card(tab).buttons == ["Overtime"] + usual_buttons
  slips = ".bulletin, .ledger, .windows"
  at_deadline = appearance(tab, slips, full_size)

  tab.set_frame_rate(1)
  wait(60s)
  tab.set_frame_rate(15)
  tab.click("Overtime")

  // The pause lets a frame be painted without a tick.
  tab.press("p")
  wait(2s)
  expect not has_last_card(tab) and tab.texts(css(".clock.nearly-up")) == ["+0:00"]
  expect appearance(tab, slips, full_size) == at_deadline and tab.texts(css(".tray")) == tray
  expect tab.is_enabled("Shut all windows")

  tab.press("p")
  wait_in_small_window(tab, 61.5s)
  expect tab.texts(css(".clock.nearly-up")) == ["+1:01"] and drops(tab, "Foam") == 0
  for x in [60.0, 160.0, 260.0, 356.0, 460.0] { click_at(tab, x, 712.0) }
  wait(500ms)
  tab.screenshot("overtime")
  expect drops(tab, "Foam") > 0 and left_of(tab, "soap") == "89.4 s"
}

test "overtime finishes Lights Out's count of seconds, and that's no best time" {
  set_time_limit(10m)
  tab = open_tower()
  start_shift(tab, "Lights Out")
  has_won = each(true, false)
  if has_won {
    put_lights_out(tab)
    wait_in_small_window(tab, 10s)
    expect last_card(tab).verdict == "Won in 0:10.0" and last_card(tab).buttons == usual_buttons
    click_on_card(tab, "Try again")
    tab.click("Start the shift")
  }

  saved = tab.stored(:local, "best-time/lights_out")
  wait_in_small_window(tab, 56s)
  put_lights_out(tab)
  wait_in_small_window(tab, 5s)
  lost = last_card(tab)
  expect lost.verdict == "Out of time"
  expect lost.details == "The rooms were right, but only for 4.0 s of the ten."

  // Overtime ends a pause that was begun under the card.
  tab.press("p")
  click_on_card(tab, "Overtime")
  wait_in_small_window(tab, 5.8s)
  expect not has_last_card(tab) and tab.is_visible("Held for 9.8 s")
  wait(200ms)
  tab.screenshot("finished")
  finished = last_card(tab)
  expect finished.verdict == "Finished in 1:06.0" and finished.buttons == usual_buttons
  expect finished.details == "Left over: Wax 4.4 s, Banana 6, Night 2.7 s."
  expect tab.is_focused(css(".result")) and clock(tab) == "+0:06"
  expect finished.best == (if has_won { "Best 0:10.0" } else { "No best time" })
  expect tab.stored(:local, "best-time/lights_out") == saved and (saved is not none) == has_won
}

test "the key that starts overtime drops no lamp, and the next keys go to the tower" {
  set_time_limit(10m)
  tab = open_tower()
  start_shift(tab, "Last Tuesday")
  wait_in_small_window(tab, 120s)
  tab.press("tab")
  expect tab.is_focused("Overtime")
  key = each("enter", "space")
  tab.key_down(key)
  wait(200ms)
  tab.key_repeat(key)
  tab.key_up(key)
  wait(200ms)
  expect clock(tab) == "+0:00" and left_of(tab, "lamp") == "30"

  // The aim starts at (252, 364), and is red just round its middle.
  for arrow in ["right", "right", "up"] { tab.press(arrow) }
  wait(200ms)
  expect helpers.is_red(tab, 273.0, 356.0) and not helpers.is_red(tab, 257.0, 364.0)
  tab.press("space")
  expect left_of(tab, "lamp") == "29"
}

test "overtime that's over in its first frame still leaves the focus on the card" {
  set_time_limit(5m)
  tab = open_tower()
  start_shift(tab, "Lights Out")
  wait_in_small_window(tab, 50.07s)
  put_lights_out(tab)
  wait_in_small_window(tab, 10s)
  click_on_card(tab, "Overtime")
  wait(200ms)
  expect last_card(tab).verdict == "Finished in 1:00.1" and tab.is_focused(css(".result"))
}

// Each match is wholly in the window, and has nothing that spills out of it sideways.
fn expect_readable(tab: BrowserTab, selector: Str, width: Int, height: Int) {
  expect not tab.overflows_horizontally(css(selector))
  for box in tab.bounding_boxes(css(selector)) {
    expect box.x >= 0.0 and box.x + box.width <= F64(width) + 0.5
    expect box.y >= 0.0 and box.y + box.height <= F64(height) + 0.5
  }
}

test "on a phone nothing is cut off, and the picture stays put from card to card" {
  set_time_limit(10m)
  tab = open_tower()
  (width, height) = each((390, 844), (844, 390), (320, 568))
  tab.resize(width, height)
  for job in Shift.all {
    tab.click(if job == :bubble_bath { "Shifts" } else { "Other shifts" })
    expect_readable(tab, `dialog[aria-label="Shifts"], .shifts li`, width, height)
    tab.click(css(".shifts button", text: job.title))
    expect_readable(tab, "dialog, dialog footer, .report, .job, .tools button", width, height)
  }

  stage = tab.bounding_box(css("canvas"))
  tab.click("Start the shift")
  tab.finger_down(css("canvas"), 5.0, 5.0)
  for _ in 0..12 {
    expect_readable(tab, ".clock, .report, .job, .tools button, .left, .controls", width, height)
    expect tab.bounding_box(css("canvas")) == stage
    wait(5s)
  }

  tab.screenshot("lost-{width}")
  expect_readable(tab, ".result, .result button, .clock", width, height)
  expect tab.bounding_box(css("canvas")) == stage
  expect not tab.bounding_box(css(".result")).overlaps(stage)
}

const phones: List<(Int, Int)> = [(390, 844), (844, 390), (320, 568)]

// Where the picture is on each phone, on all of which what `selector` matches has to be readable.
fn places_on_phones(tab: BrowserTab, selector: Str, picture: Str) -> List<BoundingBox> {
  places = phones.map(((width, height)) => {
    tab.resize(width, height)
    wait(70ms)
    tab.screenshot("{picture}-{width}")
    expect_readable(tab, "html, .report, h1, .clock, .score, .totals, .controls", width, height)
    expect_readable(tab, selector, width, height)
    expect not tab.bounding_box(css(".clock")).overlaps(tab.bounding_box(css(".score")))
    tab.bounding_box(css("canvas"))
  })

  tab.resize(320, 180)
  places
}

// Last Tuesday has the longest title, and with its skylights shut it never ends.
test "on a phone Overtime can be pressed, and the picture stays put for ten minutes of it" {
  set_time_limit(20m)
  tab = open_tower()
  start_shift(tab, "Last Tuesday")
  places = places_on_phones(tab, ".tools button", "in-time")
  wait(120s)
  expect places_on_phones(tab, ".result, .result button", "out-of-time") == places
  expect last_card(tab).buttons == ["Overtime"] + usual_buttons

  tab.resize(320, 568)
  wait(1s)
  tab.tap("Overtime")
  expect places_on_phones(tab, ".tools button", "overtime") == places
  wait(10m)
  expect places_on_phones(tab, ".tools button", "ten-minutes") == places and clock(tab) == "+10:00"
}

// Lights Out's cards have the most to say.
test "on a phone the picture stays put as overtime ends" {
  set_time_limit(10m)
  tab = open_tower()
  start_shift(tab, "Lights Out")
  wait_in_small_window(tab, 56s)
  put_lights_out(tab)
  places = places_on_phones(tab, ".tools button", "holding")
  wait(4s)
  expect places_on_phones(tab, ".result, .result button", "cut-short") == places
  click_on_card(tab, "Overtime")
  expect places_on_phones(tab, ".tools button", "holding-on") == places
  wait(6s)
  expect places_on_phones(tab, ".result, .result h2, .result button", "finished") == places
  expect last_card(tab).verdict == "Finished in 1:06.0"
}

fn goal(tab: BrowserTab) -> List<Text> { tab.texts(css(".news")) }

const spotless_goal: List<Text> = ["Get the tower spotless."]

test "with its Night all gone, Lights Out's card and overtime say that it may be hopeless" {
  set_time_limit(10m)
  tab = open_tower()
  start_shift(tab, "Lights Out")
  helpers.point(tab, -100.0, 100.0)
  tab.pointer_down()
  wait(3s)
  tab.pointer_up()
  usual_goal: List<Text> = ["Keep just the three marked rooms unlit for ten seconds running."]
  expect left_of(tab, "night") == "None left" and goal(tab) == usual_goal

  wait_in_small_window(tab, 57.2s)
  line = "Out of Night. This may be hopeless."
  expect last_card(tab).shortage == line and goal(tab) == usual_goal
  expect last_card(tab).buttons == ["Overtime"] + usual_buttons

  click_on_card(tab, "Overtime")
  expect goal(tab) == [line] and tab.is_visible("0 of 3 unlit, 24 of 24 lit")
  expect left_of(tab, "night") == "None left"

  tab.click("Start over")
  tab.click("Restart the shift")
  expect goal(tab) == usual_goal
}

test "Last Tuesday isn't called hopeless until its last lamp is dropped in overtime" {
  set_time_limit(10m)
  tab = open_tower()
  start_shift(tab, "Last Tuesday")
  for _ in 0..29 { click_at(tab, -100.0, 100.0) }
  wait_in_small_window(tab, 120s)
  expect last_card(tab).verdict == "Out of time" and last_card(tab).shortage is none

  click_on_card(tab, "Overtime")
  expect goal(tab) == spotless_goal
  click_at(tab, -100.0, 100.0)
  expect goal(tab) == ["Out of lamps. This may be hopeless."]
}

// A touch screen has taller buttons, which leave a card the least room.
fn lose_with_nothing_left(job: Shift, line: Text?) {
  tab = open_tower(has_touch_screen: true)
  start_shift(tab, job.title)
  tab.press("w")
  usual_goal = goal(tab)
  places = places_on_phones(tab, ".job, .news", "in-hand-{job.name}")

  // These presses miss the tower, and between them pour for over half of the shift.
  tab.point_at(css("canvas"), 2.0, 2.0)
  for _ in 0..30 {
    tab.pointer_down()
    wait(if job == :last_tuesday { 0s } else { Duration.from_ms(job.seconds * 20) })
    tab.pointer_up()
  }

  expect left_of(tab, shift.first_tool(job).name) == "None left" and goal(tab) == usual_goal
  while not has_last_card(tab) { wait(1s) }
  wait(1s)
  expect last_card(tab).shortage == line and goal(tab) == usual_goal
  expect places_on_phones(tab, ".result, .result p, .result button", "spent-{job.name}") == places

  tab.resize(320, 568)
  tab.tap("Overtime")
  expect goal(tab) == [line else usual_goal[0]]
  expect places_on_phones(tab, ".job, .news", "hopeless-{job.name}") == places
}

test "Bubble Bath says when it's out of soap, and that moves nothing on a phone" {
  set_time_limit(15m)
  lose_with_nothing_left(:bubble_bath, "Out of soap. This may be hopeless.")
}

test "Last Tuesday says when it's out of lamps, and that moves nothing on a phone" {
  set_time_limit(15m)
  lose_with_nothing_left(:last_tuesday, "Out of lamps. This may be hopeless.")
}

test "Lights Out says when it's out of Night, and that moves nothing on a phone" {
  set_time_limit(15m)
  lose_with_nothing_left(:lights_out, "Out of Night. This may be hopeless.")
}

test "Rush Job says nothing when it's out of water, and that moves nothing on a phone" {
  set_time_limit(30m)
  lose_with_nothing_left(:rush_job, none)
}
