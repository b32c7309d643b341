import test_tabs { css }
import ../helpers { open_life }
import ../rules/friend { Friend }
import ../rules/jokes { Joke }
import ../staging { staged }

with test_tabs

test "an idea fills in the planner" {
  tab = open_life(Life(1))
  expect tab.texts(css(".ideas small"))
    == ["Not seen yet this year · 3 evenings", "They've never met · 5 evenings"]
  tab.click(css(".ideas li:last-child button"))
  expect tab.texts(css(".planner h2")) == ["Introducing Otto and Mateo"]
  tab.click("Spend 5 evenings")
  tab.click("End the year")
  expect tab.texts(css(".ideas li"))[0]
    == "A visit with Otto and Mateo 2 laughs waiting · 4 evenings"
}

// Three years have faded her fondness from 70 to 55, and she has six evenings.
fn unseen_ada() -> Friend {
  var ada = Friend(:ada, 47, :larkfield, 6, 70)
  for _ in 0..3 { ada.grow_older() }
  expect ada.fondness == 55
  ada
}

const joke_from_twenty = Joke {
  circle: [:ada],
  occasion: :visit,
  born: 20,
  last_told: 20,
  laughs: 1,
}

test "the idea for a friend with whom you share no joke says how long it's been" {
  tab = open_life(staged(50, [unseen_ada()]))
  expect tab.texts(css(".ideas li")) == ["A visit with Ada It's been 3 years · 3 evenings"]
}

test "the ideas for a close friend with an old joke are a visit to retell it, and a trip" {
  tab = open_life(staged(50, [unseen_ada()], jokes: [joke_from_twenty]))
  expect tab.texts(css(".ideas li")) == [
    "A visit with Ada 4 laughs waiting · 3 evenings",
    "A trip with Ada You're close enough to travel · 7 evenings",
  ]
}

test "there are no ideas when your only friend has one evening left, and the page says so" {
  var ada = unseen_ada()
  ada.attend(:trip)
  expect ada.evenings_left() == 1
  tab = open_life(staged(50, [ada], jokes: List.filled(each(0, 1), joke_from_twenty)))
  expect tab.count(css(".ideas li")) == 0
  expect tab.is_visible("Nothing comes to mind. Pick friends yourself, or end the year.")
}
