import test_tabs { css }
import ../helpers { open_life }

with test_tabs

// Otto has eight evenings a year and Kofi nine. A trip takes five of them, and a visit two.
fn with_three_traditions() -> Life {
  var life = Life(1)
  for _ in 0..3 { _ = life.gather(life.plan_with([:otto, :kofi], :visit)) }
  life.turn_year()
  life.start_tradition(life.gather(life.plan_with([:otto, :kofi], :visit)))
  life.start_tradition(life.gather(life.plan_with([:otto], :trip)))
  life.start_tradition(life.gather(life.plan_with([:mateo], :visit)))
  life.turn_year()

  // Mateo has moved by now, which adds a journey of two evenings.
  expect life.friends.map(friend => life.you.journey_to(friend.town))[..3] == [0, 0, 2]
  life
}

test "each tradition says what it will take, and the year's end takes just that" {
  tab = open_life(with_three_traditions())
  expect tab.texts(css(".traditions small"))
    == ["Will take 4 evenings", "Will take 7 evenings", "Will take 5 evenings"]
  expect tab.is_visible(", of which traditions will take 16")
  tab.click("End the year")
  expect tab.has_text(css(".summary"), "3 gatherings")
    and tab.has_text(css(".summary"), ". 24 evenings slipped")
}

test "a tradition says who will be missing, or that it will be missed" {
  var life = with_three_traditions()
  for _ in 0..4 { _ = life.gather(life.plan_with([:otto], :visit)) }
  tab = open_life(life)
  expect tab.texts(css(".traditions small"))
    == ["Will take 3 evenings, without Otto", "Will be missed this year", "Will take 5 evenings"]
}

test "a tradition can be kept by hand, and then isn't kept again" {
  tab = open_life(with_three_traditions())
  tab.click(css(".traditions li:nth-child(2) .entry"))
  expect tab.texts(css(".planner h2")) == ["A trip with Otto"]
  tab.click("Spend 7 evenings")
  expect tab.is_checked("Go every year") and tab.is_visible(", of which traditions will take 9")
}
