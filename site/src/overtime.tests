// Carrying on from an "Out of time" card.
import test_tabs { css, wait }
import ./helpers {
  appearance, click_at, click_on_card, clock, drops, full_size, has_last_card, is_red, last_card,
  left_of, open_tower, put_lights_out, start_shift, usual_buttons, wait_in_small_window,
}

with test_tabs

test "overtime takes up Bubble Bath where the deadline left it, and the clock counts up" {
  set_time_limit(15m)
  tab = open_tower()
  start_shift(tab, "Bubble Bath")
  tab.press("w")
  click_at(tab, 100.0, 700.0)
  wait_in_small_window(tab, 179s)
  tray = tab.texts(css(".tray"))
  wait(1s)
  expect last_card(tab).buttons == ["Overtime"] + usual_buttons
  slips = ".bulletin, .ledger, .windows"
  at_deadline = appearance(tab, slips, full_size)

  tab.set_frame_rate(1)
  wait(60s)
  tab.set_frame_rate(15)
  tab.click("Overtime")

  // The pause lets a frame be painted without a tick.
  tab.press("p")
  wait(2s)
  expect not has_last_card(tab) and tab.texts(css(".clock.nearly-up")) == ["+0:00"]
  expect appearance(tab, slips, full_size) == at_deadline and tab.texts(css(".tray")) == tray
  expect tab.is_enabled("Shut all windows")

  tab.press("p")
  wait_in_small_window(tab, 61.5s)
  expect tab.texts(css(".clock.nearly-up")) == ["+1:01"] and drops(tab, "Foam") == 0
  for x in [60.0, 160.0, 260.0, 356.0, 460.0] { click_at(tab, x, 712.0) }
  wait(500ms)
  tab.screenshot("overtime")
  expect drops(tab, "Foam") > 0 and left_of(tab, "soap") == "89.4 s"
}

test "overtime finishes Lights Out's count of seconds, and that's no best time" {
  set_time_limit(10m)
  tab = open_tower()
  start_shift(tab, "Lights Out")
  has_won = each(true, false)
  if has_won {
    put_lights_out(tab)
    wait_in_small_window(tab, 10s)
    expect last_card(tab).verdict == "Won in 0:10.0" and last_card(tab).buttons == usual_buttons
    click_on_card(tab, "Try again")
    tab.click("Start the shift")
  }

  saved = tab.stored(:local, "best-time/lights_out")
  wait_in_small_window(tab, 56s)
  put_lights_out(tab)
  wait_in_small_window(tab, 5s)
  lost = last_card(tab)
  expect lost.verdict == "Out of time"
  expect lost.details == "The rooms were right, but only for 4.0 s of the ten."

  // Overtime ends a pause that was begun under the card.
  tab.press("p")
  click_on_card(tab, "Overtime")
  wait_in_small_window(tab, 5.8s)
  expect not has_last_card(tab) and tab.is_visible("Held for 9.8 s")
  wait(200ms)
  tab.screenshot("finished")
  finished = last_card(tab)
  expect finished.verdict == "Finished in 1:06.0" and finished.buttons == usual_buttons
  expect finished.details == "Left over: Wax 4.4 s, Banana 6, Night 2.7 s."
  expect tab.is_focused(css(".result")) and clock(tab) == "+0:06"
  expect finished.best == (if has_won { "Best 0:10.0" } else { "No best time" })
  expect tab.stored(:local, "best-time/lights_out") == saved and (saved is not none) == has_won
}

test "the key that starts overtime drops no lamp, and the next keys go to the tower" {
  set_time_limit(10m)
  tab = open_tower()
  start_shift(tab, "Last Tuesday")
  wait_in_small_window(tab, 120s)
  tab.press("tab")
  expect tab.is_focused("Overtime")
  key = each("enter", "space")
  tab.key_down(key)
  wait(200ms)
  tab.key_repeat(key)
  tab.key_up(key)
  wait(200ms)
  expect clock(tab) == "+0:00" and left_of(tab, "lamp") == "30"

  // The aim starts at (252, 364), and is red just round its middle.
  for arrow in ["right", "right", "up"] { tab.press(arrow) }
  wait(200ms)
  expect is_red(tab, 273.0, 356.0) and not is_red(tab, 257.0, 364.0)
  tab.press("space")
  expect left_of(tab, "lamp") == "29"
}

test "overtime that's over in its first frame still leaves the focus on the card" {
  set_time_limit(5m)
  tab = open_tower()
  start_shift(tab, "Lights Out")
  wait_in_small_window(tab, 50.07s)
  put_lights_out(tab)
  wait_in_small_window(tab, 10s)
  click_on_card(tab, "Overtime")
  wait(200ms)
  expect last_card(tab).verdict == "Finished in 1:00.1" and tab.is_focused(css(".result"))
}

test "the crew finish Rush Job in overtime, and the card leaves the glove out of what's left over" {
  set_time_limit(20m)
  tab = open_tower()
  start_shift(tab, "Rush Job")
  tab.press("w")
  wait_in_small_window(tab, 150s)
  expect last_card(tab).details == "166 drops were still in the tower."

  click_on_card(tab, "Overtime")
  wait_in_small_window(tab, 93s)
  card = last_card(tab)
  expect card.verdict == "Finished in 4:02.5" and card.best == "No best time"
  expect card.details == "Left over: Water 30.0 s."
  click_on_card(tab, "Next shift")
  expect tab.texts(css("dialog h2")) == ["Lights Out"]
}
