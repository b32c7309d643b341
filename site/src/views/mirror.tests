import test_tabs { css, role, wait }
import ../art/lines { feature_of }
import ../helpers { crease_numbered, lit_creases, open_life }
import ../rules/creases { Crease }
import ../rules/friend { Friend }
import ../rules/jokes { Joke }
import ../rules/player { lived_until }
import ../staging { staged, two_circles_at }
import ../wording { names }

with test_tabs

test "a new face has no creases and no circles" {
  tab = open_life(Life(1))
  expect tab.is_visible("0 laughs") and tab.is_visible("12 more to your first crease.")
  expect tab.count(css(".crease")) == 0 and tab.count(css(".mirror li")) == 0
}

test "the mirror lists each circle, and lights up just that circle's creases" {
  tab = open_life(two_circles_at(30))
  expect tab.is_visible("210 laughs") and tab.is_visible("90 more to your next crease.")
  expect tab.texts(css(".mirror li"))
    == ["Otto and Kofi 150 laughs · 3 creases", "Jun 60 laughs · 1 crease"]
  expect tab.count(css(".crease")) == 4

  tab.hover(css(".mirror li:last-child button"))
  expect lit_creases(tab) == [1]
}

test "pressing a circle invites it, and its old jokes have ripened" {
  tab = open_life(two_circles_at(31))
  tab.click(css(".mirror li:first-child button"))
  expect tab.texts(css(".tellings h3")) == ["Sure to come up 8 laughs"]
  tab.click("Spend 4 evenings")
  expect tab.texts(css(".new-joke h3")) == ["A new running joke 2 laughs"]
  expect tab.texts(css(".mirror li"))[0] == "Otto and Kofi 160 laughs · 3 creases"
}

test "pointing at each crease in the mirror names its own circle" {
  tab = open_life(two_circles_at(30))
  var captions = List<Text>()
  for i in 0..4 {
    tab.hover(crease_numbered(i))
    captions.extend(tab.texts(css(".mirror .tally .hint")))
  }

  expect captions == [
    "Smile lines, from Otto and Kofi, since you were 22.",
    "Crow's feet, from Jun, since you were 24.",
    "Crinkles under the eyes, from Otto and Kofi, since you were 26.",
    "Crow's feet, from Otto and Kofi, since you were 29.",
  ]
}

test "in the mirror, reaching a circle's row takes the light from a crease that was tapped" {
  tab = open_life(two_circles_at(30))
  tab.tap(crease_numbered(1))
  expect lit_creases(tab) == [1]
  tab.focus(css(".mirror li:first-child button"))
  expect lit_creases(tab) == [0, 2, 3] and tab.is_visible("90 more to your next crease.")
}

test "a full mirror says that there's no more room, except while a clicked crease is named" {
  tab = open_life(
    staged(
      80,
      [Friend(:ada, 80, :larkfield, 8, 50)],
      jokes: [Joke { circle: [:ada], occasion: :visit, born: 20, last_told: 79, laughs: 20_000 }],
      creases: List.filled_by(40, i => Crease { circle: [:ada], age: 30 + i }),
    )
  )
  (hint, no_room) =
    (css(".mirror .tally .hint"), "There's no room for another crease. They can only deepen.")
  expect tab.texts(hint) == [no_room]

  tab.click(crease_numbered(5))
  expect tab.texts(hint) == ["A line across the forehead, from Ada, since you were 35."]
  expect tab.count(css(".planner")) == 0

  tab.hover(css(".age"))
  expect tab.texts(hint) == [no_room]
}

test "the keyboard can trace the creases of a circle that has died, but not invite it" {
  tab = open_life(two_circles_at(80, departed: [:jun]))
  tab.press_in(css(".mirror li:first-child button"), "tab")
  expect tab.count(css(".lit")) == 1
  wait(1s)
  expect tab.texts(role(:tooltip)) == ["Crow's feet at 24"]
  tab.press("enter")
  expect tab.count(css(".planner")) == 0 and tab.count(css(".lit")) == 1
}

test "Tab reaches every circle of a long life, and tells of each of its creases" {
  set_time_limit(120s)
  life = lived_until(89, each(1, 2))
  tab = open_life(life)
  var tips = Map<Text, Text>()
  tab.focus("Drift on")
  for _ in 0..tab.count(css(".mirror li")) {
    tab.press("tab")
    wait(1s)
    for words in tab.texts(css(".mirror button:focus .words")) {
      tips[words] = tab.texts(role(:tooltip)).join("")
    }
  }

  for i, crease in life.creases {
    expect tips.any((words, tip) => {
      is_theirs = words.starts_with("{names(crease.circle)} ")
      is_theirs and tip.contains("{feature_of(i).title} at {crease.age}")
    })
  }
}
