import test_tabs { BrowserTab, wait }
import ./figures
import ./helpers {
  appearance, click_at, half_size, has_ring, last_card, open_card, open_tower, point, start_shift,
}
import ./rules/player { Gesture }

with test_tabs

fn perform(tab: BrowserTab, gesture: Gesture) {
  match gesture {
    :pick(tool) => tab.press("{Int(tool) + 1}")
    :open_windows => tab.press("w")
    :press(x, y) => {
      point(tab, x, y, framing: half_size)
      tab.pointer_down()
    }
    :drag(x, y) => point(tab, x, y, framing: half_size)
    :release => tab.pointer_up()
    :wait => wait(200ms)
  }
}

// The gestures were worked out against the rules alone. They win here on the very same tick only
// if the shift starts the same and the page keeps the tower's own time.
fn win_and_try_again(job: Shift) {
  rehearsal = player.play(job, 1)
  tab = open_tower()
  tab.resize(844, 446)
  open_card(tab, job.terms.title)
  wait(3s)
  slips = ".report, .tray, .controls"
  first = appearance(tab, slips, half_size)

  tab.click("Start the shift")
  for gesture in rehearsal.gestures { perform(tab, gesture) }
  time = figures.time_taken(rehearsal.game.attempt?.ticks else 0)
  card = last_card(tab)
  expect card.verdict == "Won in {time}" and card.best == "Best {time}"
  expect tab.stored_keys(:local) == ["best-time/{job.name}"]

  // The win may have come partway through a drag.
  if rehearsal.gestures.last_where(it => it is :press(_, _) | :release) != Gesture.release {
    tab.pointer_up()
  }

  wait(3s)
  tab.screenshot("won-{job.name}")

  tab.click("Try again")
  wait(3s)
  expect appearance(tab, slips, half_size) == first
}

test "a player's gestures win Bubble Bath, and another try starts as the first did" {
  set_time_limit(15m)
  win_and_try_again(:bubble_bath)
}

test "a player's gestures win Last Tuesday, and another try starts as the first did" {
  set_time_limit(15m)
  win_and_try_again(:last_tuesday)
}

test "a player's gestures win Rush Job, and another try starts as the first did" {
  set_time_limit(15m)
  win_and_try_again(:rush_job)
}

test "a player's gestures win Lights Out, and another try starts as the first did" {
  set_time_limit(15m)
  win_and_try_again(:lights_out)
}

test "a shift rings a room's last five drops but not its six, and all of the tower's last 20" {
  set_time_limit(5m)
  tab = open_tower()
  start_shift(tab, "Lights Out")

  // No time passes between the clicks and a pause, so each drop is still where it was poured.
  places = [(440.0, 680.0, 8), (72.0, 600.0, 6), (440.0, 520.0, 5), (160.0, 420.0, 1)]
  for (x, y, drops) in places {
    for _ in 0..drops { click_at(tab, x, y) }
  }

  tab.press("p")
  wait(200ms)
  expect places.map(((x, y, _)) => has_ring(tab, x, y)) == [true, true, true, true]

  click_at(tab, 440.0, 680.0)
  tab.press("p")
  wait(200ms)
  expect places.map(((x, y, _)) => has_ring(tab, x, y)) == [false, false, true, false]
}
