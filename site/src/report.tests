import test_tabs { css }
import ./helpers { click_at, open_tower }

with test_tabs

test "the report says that the dark is below a skylight, until a lobby window is open too" {
  tab = open_tower()
  click_at(tab, 80.0, 4.0)
  expect tab.texts(css(".news"))
    == ["Some of the dark is below every open window. Open a lower one, or raise it with soap."]

  click_at(tab, 4.0, 688.0)
  expect tab.texts(css(".news"))
    == ["A room lights up when its last drop is gone. Pour in some help."]

  click_at(tab, 80.0, 4.0)
  click_at(tab, 4.0, 688.0)
  expect tab.texts(css(".news"))
    == ["The dark has nowhere to go. Press a red window to let it out."]
}
