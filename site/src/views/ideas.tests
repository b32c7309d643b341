import test_tabs { css }
import ../helpers { open_life }

with test_tabs

test "an idea fills in the planner" {
  tab = open_life(Life(1))
  expect tab.texts(css(".ideas small"))
    == ["Not seen yet this year · 3 evenings", "They've never met · 5 evenings"]
  tab.click(css(".ideas li:last-child button"))
  expect tab.texts(css(".planner h2")) == ["Introducing Otto and Mateo"]
  tab.click("Spend 5 evenings")
  tab.click("End the year")
  expect tab.texts(css(".ideas li"))[0]
    == "A visit with Otto and Mateo 2 laughs waiting · 4 evenings"
}
