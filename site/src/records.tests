import test_tabs { BrowserTab, css, wait }
import ./helpers { drops, last_card, open_tower, put_lights_out, start_shift, wait_in_small_window }

with test_tabs

// Wins Lights Out ten seconds after this delay, and gives its card's verdict and best time.
fn win_after(tab: BrowserTab, delay: Duration) -> List<Text> {
  start_shift(tab, "Lights Out")
  wait(delay)
  put_lights_out(tab)
  wait_in_small_window(tab, 10s)
  card = last_card(tab)
  [card.verdict, card.best]
}

fn listed(tab: BrowserTab) -> List<Text> {
  tab.click("Shifts")
  times = tab.texts(css(".shifts .best"))
  tab.click("Close")
  times
}

const no_time = "No best time"

test "only a faster win replaces a best time, which outlasts a reload" {
  set_time_limit(10m)
  tab = open_tower()
  expect win_after(tab, 1s) == ["Won in 0:11.0", "Best 0:11.0"]
  expect win_after(tab, 2s) == ["Won in 0:12.0", "Best 0:11.0"]
  start_shift(tab, "Lights Out")
  wait_in_small_window(tab, 60s)
  lost = last_card(tab)
  expect lost.verdict == "Out of time" and lost.best == "Best 0:11.0"

  tab.reload()
  expect drops(tab, "Night sky") == 0 and tab.count(css(".clock")) == 0
  expect listed(tab) == [no_time, no_time, no_time, "Best 0:11.0"]
  expect win_after(tab, 400ms) == ["Won in 0:10.4", "Best 0:10.4"]
  tab.reload()
  expect listed(tab)[3] == "Best 0:10.4"
}

test "a slower win in a second tab that was open all along doesn't replace it" {
  set_time_limit(10m)
  (first, second) = (open_tower(), open_tower())
  second.hide()
  expect win_after(first, 200ms) == ["Won in 0:10.2", "Best 0:10.2"]
  first.hide()
  second.show()
  wait(200ms)
  expect listed(second)[3] == "Best 0:10.2"
  expect win_after(second, 1s) == ["Won in 0:11.0", "Best 0:10.2"]
  second.reload()
  expect listed(second)[3] == "Best 0:10.2"
}

test "nor does one in a tab that never heard of the faster win" {
  set_time_limit(5m)
  tab = open_tower()
  tab.store(:local, "best-time/lights_out", "606 ticks", is_heard: false)
  expect win_after(tab, 1s) == ["Won in 0:11.0", "Best 0:10.1"]
  expect tab.stored(:local, "best-time/lights_out") == "606 ticks"
}

test "rubbish in the saved times costs only its own shift's, and a shift can still be won" {
  set_time_limit(5m)
  tab = open_tower()
  tab.store(:local, "best-time/bubble_bath", "[[null")
  tab.store(:local, "best-time/rush_job", "5400 ticks")
  tab.store(:local, "best-time/lights_out", "-1 ticks")
  tab.reload()
  wait(200ms)
  expect listed(tab) == [no_time, no_time, "Best 1:30.0", no_time]
  expect win_after(tab, 1s) == ["Won in 0:11.0", "Best 0:11.0"]
  tab.reload()
  expect listed(tab) == [no_time, no_time, "Best 1:30.0", "Best 0:11.0"]
}

test "a time that can't be saved still stands until the page is closed" {
  set_time_limit(5m)
  tab = open_tower()
  tab.set_storage_full(true)
  expect win_after(tab, 1s) == ["Won in 0:11.0", "Best 0:11.0"]
  expect win_after(tab, 2s) == ["Won in 0:12.0", "Best 0:11.0"]
  expect tab.stored_keys(:local).is_empty()
}
