import test_tabs { css, wait }
import ../helpers { open_life }
import ../rules/life { Life }

with test_tabs

test "the recap adds up the years that were just passed, and no others" {
  var life = Life(1)
  life.start_tradition(life.gather(life.plan_with([:otto, :kofi], :visit)))
  tab = open_life(life)
  tab.click("End the year")
  expect tab.texts(css(".summary")) == ["1 gathering and 2 laughs. 36 evenings slipped away."]
  expect tab.count(css(".recap .joke")) == 1

  tab.click("End the tradition: A visit with Otto and Kofi")
  wait(1s)
  tab.click("Drift on")
  expect tab.texts(css(".age")) == ["Age 25"] and tab.is_visible("4 years go by")
  expect tab.texts(css(".summary")) == ["You saw nobody. 160 evenings slipped away."]
  expect tab.count(css(".recap .joke")) == 0
  expect tab.has_text(css(".recap .momentous"), "at work.")
}

test "a new crease is announced with its circle" {
  var life = Life(1)
  while life.creases.is_empty() {
    life.turn_year()
    _ = life.gather(life.plan_with([:otto, :kofi], :visit))
  }

  tab = open_life(life)
  tab.click("End the year")
  expect tab.texts(css(".wrinkle")) == ["Smile lines, from Otto and Kofi."]
}

expect summary([PastYear { gatherings: 7, evenings: 40, laughs: 1200 }])
  == "7 gatherings and 1,200 laughs. Not an evening wasted."

test "news is told in the year that it comes, and the diary keeps it under that age" {
  tab = open_life(Life(1))
  tab.click("Drift on")
  arrival = tab.texts(css(".recap .momentous"))[0].cut('.').0
  tab.click("Diary")
  expect tab.texts(css(".diary dt"))[0] == "25" and tab.texts(css(".diary dd"))[0].contains(arrival)

  wait(1s)
  tab.click("End the year")
  expect tab.count(css(".recap .momentous")) == 0
}
