import test_tabs { css, wait }
import ../helpers { open_life }

with test_tabs

test "a double click ends one year, and a click a second later ends the next" {
  tab = open_life(Life(1))
  tab.double_click("End the year")
  expect tab.texts(css(".age")) == ["Age 21"] and tab.is_visible("40 evenings left")
  wait(1s)
  tab.click("End the year")
  expect tab.texts(css(".age")) == ["Age 22"]
}
