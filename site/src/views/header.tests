import test_tabs { css }
import ../helpers { open_life, saved_life }
import ../staging { two_circles_at }

with test_tabs

test "the lifeline has a bar for each year lived, in proportion to its laughs" {
  var life = Life(1)
  _ = life.gather(life.plan_with([:otto, :kofi, :mateo], :visit))
  for _ in 0..2 { life.turn_year() }
  tab = open_life(life)
  expect tab.count(css(".lived")) == 2
  expect tab.attribute(css(".lived:nth-of-type(1)"), "data-tip") == "At 20: 3 laughs"
  expect tab.attribute(css(".lived:nth-of-type(1)"), "height") == "3"
  expect tab.attribute(css(".lived:nth-of-type(2)"), "height") == "2"
}

test "a life is only given up once you've said so" {
  tab = open_life(Life(1))
  tab.click("Invite Otto")
  tab.click("New life")
  tab.press("escape")
  expect tab.is_visible("A visit with Otto")

  tab.click("New life")
  tab.click("Begin again")
  tab.click("Begin at twenty")
  expect tab.count(css(".planner")) == 0 and tab.is_visible("40 evenings left")
}

test "at ninety, New life warns that the portrait will go, and Escape keeps the saved life" {
  life = two_circles_at(90)
  tab = open_life(life)
  tab.click("New life")
  expect tab.has_text(css("dialog"), "This portrait won't be kept, unless you've saved a copy.")
  tab.press("escape")
  expect tab.count(css("dialog")) == 0 and saved_life(tab) == life
}

test "the instructions open and close" {
  tab = open_life(Life(1))
  tab.click("How to play")
  expect tab.is_visible("Your face") and tab.is_visible("Invitations")
  expect tab.is_visible("The eulogy")
  tab.click("Back to it")
  expect not tab.is_visible("Your face")
}
