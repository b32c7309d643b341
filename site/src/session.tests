import test_tabs { BrowserTab, css, open_tab }
import ./helpers { open_life, save_elsewhere, two_circles_at }

with test_tabs

fn saved_life(tab: BrowserTab) -> Life? {
  json.decode<Save>(try tab.stored(:local, "laugh-lines")).game?.life
}

test "a yes to giving up one life doesn't erase the next, which another tab has begun" {
  first = open_life(two_circles_at(90))
  second = open_tab("/")
  first.click("New life")
  for button in ["New life", "Begin again", "Begin at twenty", "End the year"] {
    second.click(button)
  }

  first.click("Begin again")
  expect second.texts(css(".age")) == ["Age 21"]
}

test "a first screen that's out of date doesn't begin over a saved life" {
  tab = open_tab("/")
  save_elsewhere(tab, two_circles_at(60), is_heard: false)
  tab.click("Begin at twenty")
  expect saved_life(tab) == two_circles_at(60) and tab.texts(css(".age")) == ["Age 60"]
}

test "a tab that's out of date doesn't end a year that it never showed" {
  tab = open_life(two_circles_at(59))
  save_elsewhere(tab, two_circles_at(60), is_heard: false)
  tab.click("End the year")
  expect saved_life(tab) == two_circles_at(60) and tab.texts(css(".age")) == ["Age 60"]
}
