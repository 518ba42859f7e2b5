import test_tabs { css, wait }
import ./helpers {
  click_at, click_on_card, clock, drops, has_last_card, last_card, open_tower, put_lights_out,
  start_shift, wait_in_small_window,
}

with test_tabs

test "opening every window and waiting loses a shift, and the card says what was left" {
  set_time_limit(15m)
  job = each(Shift.all)
  tab = open_tower()
  start_shift(tab, job.terms.title)
  tab.press("w")
  tab.resize(320, 180)
  for _ in 0..job.terms.seconds / 5 {
    expect not has_last_card(tab)
    figures = tab.texts(css(".totals b")).map(text => text.replace(",", "").to_int() else 0)
    expect figures.sum() == 4663
    wait(5s)
  }

  in_tower = tab.texts(css(".totals b"))[0]
  undone = if job == :lights_out {
    "0 of 3 marked rooms were unlit, and 24 of 24 others lit."
  } else {
    "{in_tower} drops were still in the tower."
  }

  card = last_card(tab)
  expect card.verdict == "Out of time" and card.details == undone and clock(tab) == "0:00"
  expect card.shortage is none
  expect card.best == "No best time" and tab.stored_keys(:local).is_empty()
}

test "a win's card gives its time, stays put under late presses, and leads on" {
  set_time_limit(5m)
  tab = open_tower()
  start_shift(tab, "Lights Out")
  wait(200ms)
  put_lights_out(tab)
  wait_in_small_window(tab, 10s)
  won = last_card(tab)
  expect won.details == "Left over: Wax 4.4 s, Banana 6, Night 2.7 s."
  expect won.verdict == "Won in 0:10.2" and tab.is_focused(css(".result"))

  for key in ["space", "enter", "7", "w"] { tab.press(key) }
  click_at(tab, 272.0, 684.0)
  wait(1s)
  expect last_card(tab) == won and drops(tab, "Night sky") == 4660 and clock(tab) == "0:50"

  (tabs, card) = each((1, ["Lights Out"]), (2, ["Bubble Bath"]), (3, List<Text>()))
  tab.focus(css(".result"))
  for _ in 0..tabs { tab.press("tab") }
  tab.press("enter")
  expect tab.texts(css("dialog h2")) == card and not has_last_card(tab)
  expect drops(tab, "Night sky") == [4663, 4294, 0][tabs - 1]
}

test "ten seconds that are cut short by the deadline lose, and the card says by how much" {
  set_time_limit(5m)
  tab = open_tower()
  start_shift(tab, "Lights Out")
  wait_in_small_window(tab, 50.2s)
  put_lights_out(tab)
  wait_in_small_window(tab, 10s)
  card = last_card(tab)
  expect card.verdict == "Out of time"
  expect card.details == "The rooms were right, but only for 9.8 s of the ten."
}

test "nine lamps leave 11 drops of Last Tuesday, and its card has no line about lamps" {
  set_time_limit(10m)
  tab = open_tower()
  start_shift(tab, "Last Tuesday")
  tab.press("w")
  for y in [70.0, 150.0, 230.0] {
    for x in [100.0, 260.0, 420.0] { click_at(tab, x, y) }
  }

  wait_in_small_window(tab, 120s)
  card = last_card(tab)
  expect card.details == "11 drops were still in the tower." and card.shortage is none
  expect ["Wet ink", "Dried on", "Night sky"].map(row => drops(tab, row)) == [10, 1, 4652]
  click_on_card(tab, "Next shift")
  expect tab.texts(css("dialog h2")) == ["Rush Job"]
}
