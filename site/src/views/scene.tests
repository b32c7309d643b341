import test_tabs { css }
import ../helpers { open_life }
import ../rules/life { Life }

with test_tabs

test "a first evening's joke is told again the next year, by its title" {
  tab = open_life(Life(1))
  tab.click("Invite Jun")
  tab.click("Spend 3 evenings")
  expect tab.is_visible("It's yours, with Jun.") and tab.has_text(css(".story"), "Jun")
  expect tab.count(css(".laugher")) == 2
  title = tab.texts(css(".scene .title"))[0]

  tab.click("End the year")
  expect tab.count(css(".scene")) == 0
  tab.click("Invite Jun")
  tab.click("Spend 3 evenings")
  expect tab.texts(css(".tellings h3")) == ["Told again 1 laugh"]
  expect tab.texts(css(".tellings li")) == ["{title} +1"]
}

test "a tradition is pencilled into the next year, until it's ended" {
  tab = open_life(Life(1))
  tab.click("Invite Otto")
  tab.click("Invite Mateo")
  tab.click("Spend 5 evenings")
  tab.click("Meet every year")
  tab.click("Meet every year")
  expect tab.count(css(".traditions")) == 0
  tab.click("Meet every year")
  expect tab.texts(css(".traditions .entry")) == ["A visit with Otto and Mateo Kept this year"]

  tab.click("End the year")
  expect tab.texts(css(".traditions small")) == ["Will take 4 evenings"]
  expect tab.count(css(".candle-pencilled")) == 4
  tab.click("End the tradition: A visit with Otto and Mateo")
  expect tab.count(css(".candle-pencilled")) == 0
}
