import test_tabs { css }
import ../helpers { open_life }
import ../staging { six_strangers }

with test_tabs

// In this life Otto and Kofi know each other, Mateo knows nobody, and Jun hardly knows you.
const seed = 1

test "a visit costs what the planner says, and burns that many candles" {
  tab = open_life(Life(seed))
  tab.click("Invite Kofi")
  tab.click("Invite Otto")
  expect tab.texts(css(".planner h2")) == ["A visit with Otto and Kofi"]
  expect tab.texts(css(".terms dd")) == ["Certain", "4 together"]
  expect tab.count(css(".candle-planned")) == 4

  tab.click("Spend 4 evenings")
  expect tab.is_visible("36 evenings left")
  expect tab.count(css(".candle-spent")) == 4 and tab.count(css(".candle-free")) == 36
  expect tab.texts(css(".token")) == ["Otto 6", "Kofi 7", "Mateo 10", "Jun 12"]

  tab.click("End the year")
  expect tab.texts(css(".age")) == ["Age 21"] and tab.is_visible("40 evenings left")
}

test "picking strangers makes an introduction, and unpicking one makes a visit again" {
  tab = open_life(Life(seed))
  tab.click("Invite Otto")
  tab.click("Invite Mateo")
  expect tab.is_visible("Introducing Otto and Mateo") and tab.is_disabled("Trip")
  tab.click("Introduction")
  tab.click("Invite Mateo")
  expect tab.is_visible("A visit with Otto") and tab.is_disabled("Introduction")
  tab.click("Never mind")
  expect tab.count(css(".planner")) == 0 and tab.is_visible("40 evenings left")
}

test "a friend who won't come says why, and nothing can be spent on nobody" {
  tab = open_life(Life(seed))
  tab.click("Invite Jun")
  tab.click("Trip")
  expect tab.texts(css(".guests li"))
    == ["Jun doesn't feel close enough yet. Try a visit, just the two of you."]
  expect tab.is_visible("Nobody would come.") and tab.is_disabled("Not this time")
  expect tab.count(css(".candle-planned")) == 0
}

test "the planner says when a friend's evenings have run out, and when yours have" {
  var life = Life(seed)
  for i in 0..13 {
    _ = life.gather(life.plan_with([life.friends[i % 4].person], :visit))
  }

  tab = open_life(life)
  tab.click("Invite Otto")
  tab.click("Invite Kofi")
  expect tab.texts(css(".guests li"))
    == ["Otto has 0 evenings free this year, and would need 2.", "Kofi would love to."]
  expect tab.is_visible("That takes 3 evenings, and you have 1 left.")
  expect tab.is_disabled("Not this time")
}

test "the planner refuses six guests, and an introduction to which only one would come" {
  (picks, refusal) = each(
    (6, "There's only room for 5 guests."),
    (2, "Among those who'd come, there's nobody to introduce."),
  )
  life = six_strangers()
  tab = open_life(life)
  for friend in life.friends[..picks] { tab.click("Invite {friend.person.first_name}") }
  expect tab.texts(css(".obstacle")) == [refusal]
  expect tab.is_disabled("Not this time") and tab.count(css(".candle-planned")) == 0
}

test "only the jokes of those who would come are promised" {
  var life = Life(seed)
  _ = life.gather(life.plan_with([:otto, :kofi], :visit))
  _ = life.gather(life.plan_with([:jun], :visit))

  _ = life.gather(life.plan_with([:mateo], :visit))

  // Three years later, Jun has become too distant to come out in company.
  for _ in 0..3 { life.turn_year() }
  tab = open_life(life)
  tab.click("Invite Mateo")
  expect tab.texts(css(".tellings h3")) == ["Sure to come up 1 laugh"]
  tab.click("Invite Otto")
  tab.click("Invite Kofi")
  tab.click("Invite Jun")
  expect tab.texts(css(".tellings h3")) == ["Sure to come up 3 laughs"]
  expect tab.count(css(".tellings li")) == 2
}
