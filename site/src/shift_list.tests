import test_tabs { css, wait }
import ./helpers { click_at, drops, open_card, open_tower, start_shift }

with test_tabs

test "the list has free play and the four shifts, and the page opens in free play" {
  tab = open_tower()
  tab.click("Shifts")
  expect tab.texts(css(".shifts button"))
    == ["Free play", "Bubble Bath", "Last Tuesday", "Rush Job", "Lights Out"]
  expect tab.texts(css(".shifts [aria-current=true]")) == ["Free play"]
}

test "leaving asks first, but only if the game is under way" {
  set_time_limit(120s)
  tab = open_tower()
  click_at(tab, 4.0, 688.0)
  wait(200ms)
  open_card(tab, "Bubble Bath")
  expect tab.is_visible("Leave free play?")
  tab.click("Cancel")

  // Free play is where the player already is.
  tab.click("Free play")
  expect tab.count(css("dialog")) == 0 and 0 < drops(tab, "Night sky") < 1000

  open_card(tab, "Bubble Bath")
  tab.click("Leave")
  tab.click("Other shifts")
  tab.click("Lights Out")
  expect tab.is_focused("Start the shift")
  tab.click("Start the shift")
  open_card(tab, "Free play")
  expect tab.is_visible("Leave Lights Out?") and drops(tab, "Night sky") == 4663
  tab.click("Leave")
  expect drops(tab, "Night sky") == 0
}

test "a shift can be chosen, started and played with only a keyboard" {
  set_time_limit(120s)
  tab = open_tower()
  tab.press_in("Shifts", "enter")
  for key in ["tab", "tab", "tab", "tab", "enter"] { tab.press(key) }
  expect tab.texts(css("dialog h2")) == ["Lights Out"]
  tab.press(each("enter", "space", "escape"))
  tab.press("space")
  expect tab.count(css("dialog")) == 0 and drops(tab, "Wet ink") == 1
}
