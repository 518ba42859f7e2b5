// The line on the last card and in the report that says overtime may be hopeless.
import test_tabs { wait }
import ./helpers {
  click_at, click_on_card, goal, last_card, left_of, open_tower, point, start_shift, usual_buttons,
  wait_in_small_window,
}

with test_tabs

test "with its Night all gone, Lights Out's card and overtime say that it may be hopeless" {
  set_time_limit(10m)
  tab = open_tower()
  start_shift(tab, "Lights Out")
  point(tab, -100.0, 100.0)
  tab.pointer_down()
  wait(3s)
  tab.pointer_up()
  usual_goal: List<Text> = ["Keep just the three marked rooms unlit for ten seconds running."]
  expect left_of(tab, "night") == "None left" and goal(tab) == usual_goal

  wait_in_small_window(tab, 57.2s)
  line = "Out of Night. This may be hopeless."
  expect last_card(tab).shortage == line and goal(tab) == usual_goal
  expect last_card(tab).buttons == ["Overtime"] + usual_buttons

  click_on_card(tab, "Overtime")
  expect goal(tab) == [line] and tab.is_visible("0 of 3 unlit, 24 of 24 lit")
  expect left_of(tab, "night") == "None left"

  tab.click("Start over")
  tab.click("Restart the shift")
  expect goal(tab) == usual_goal
}

test "Last Tuesday isn't called hopeless until its last lamp is dropped in overtime" {
  set_time_limit(10m)
  tab = open_tower()
  start_shift(tab, "Last Tuesday")
  for _ in 0..29 { click_at(tab, -100.0, 100.0) }
  wait_in_small_window(tab, 120s)
  expect last_card(tab).verdict == "Out of time" and last_card(tab).shortage is none

  click_on_card(tab, "Overtime")
  expect goal(tab) == ["Get the tower spotless."]
  click_at(tab, -100.0, 100.0)
  expect goal(tab) == ["Out of lamps. This may be hopeless."]
}
