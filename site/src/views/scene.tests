import test_tabs { css }
import ../days { invitation_to, old_joke }
import ../helpers { open_life }
import ../rules/friend { Friend }
import ../rules/life { Life }
import ../staging { late_hugo, staged }

with test_tabs

test "a first evening's joke is told again the next year, by its title" {
  tab = open_life(Life(1))
  tab.click("Invite Jun")
  tab.click("Spend 3 evenings")
  expect tab.is_visible("It's yours, with Jun.") and tab.has_text(css(".story"), "Jun")
  expect tab.count(css(".laugher")) == 2
  title = tab.texts(css(".scene .title"))[0]

  tab.click("End the year")
  expect tab.count(css(".scene")) == 0
  tab.click("Invite Jun")
  tab.click("Spend 3 evenings")
  expect tab.texts(css(".tellings h3")) == ["Told again 1 laugh"]
  expect tab.texts(css(".tellings li")) == ["{title} +1"]
}

test "a tradition is pencilled into the next year, until it's ended" {
  tab = open_life(Life(1))
  tab.click("Invite Otto")
  tab.click("Invite Mateo")
  tab.click("Spend 5 evenings")
  tab.click("Meet every year")
  tab.click("Meet every year")
  expect tab.count(css(".traditions")) == 0
  tab.click("Meet every year")
  expect tab.texts(css(".traditions .entry")) == ["A visit with Otto and Mateo Kept this year"]

  tab.click("End the year")
  expect tab.texts(css(".traditions small")) == ["Will take 4 evenings"]
  expect tab.count(css(".candle-pencilled")) == 4
  tab.click("End the tradition: A visit with Otto and Mateo")
  expect tab.count(css(".candle-pencilled")) == 0
}

test "an introduction shows how it went, and so do the map and the address book afterward" {
  // In this life, Otto and Jun won't get on, while Mateo and Jun will adore each other.
  var life = Life(1)
  _ = life.gather(life.plan_with([:jun], :visit))
  tab = open_life(life)
  for name in ["Otto", "Mateo", "Jun"] { tab.click("Invite {name}") }
  tab.click("Spend 6 evenings")
  expect tab.texts(css(".impression"))
    == ["Otto and Jun don't get on.", "Mateo and Jun adore each other."]

  tab.click("Invite Jun")
  expect tab.texts(css(".token:has(.tie-avoids)")) == ["Otto 6"]
  expect tab.texts(css(".token:has(.tie-adores)")) == ["Mateo 8"]
  tab.click("Invite Otto")
  expect tab.texts(css(".guests li"))[0] == "Otto would rather not, if Jun is asked."

  tab.click("Address book")
  expect tab.texts(css(".books tbody tr:first-child td:nth-child(4)")) == ["Jun"]
  expect tab.texts(css(".books tbody tr:nth-child(2) td:nth-child(3)")) == ["Mateo"]
}

test "a friend who stayed away isn't named in the scene, and their joke isn't told again" {
  var life = Life(1)
  _ = life.gather(life.plan_with([:jun], :visit))
  for _ in 0..3 { life.turn_year() }
  _ = life.gather(life.plan_with([:otto], :visit))
  _ = life.gather(life.plan_with([:mateo], :visit))
  tab = open_life(life)
  for name in ["Otto", "Mateo", "Jun"] { tab.click("Invite {name}") }
  expect tab.texts(css(".declines b")) == ["Jun"]
  tab.click(css(".planner .primary"))

  expect tab.texts(css(".scene h2")) == ["Introducing Otto and Mateo"]
  expect tab.is_visible("It's yours, with Otto and Mateo.") and tab.count(css(".laugher")) == 3
  expect tab.texts(css(".tellings i")) == [story_of(life, 1).title, story_of(life, 2).title]
}

test "a funeral at which no joke comes up says that nothing more needs saying, and pays nothing" {
  hugo = late_hugo(78)
  tab = open_life(
    staged(
      78,
      [Friend(:ada, 78, :larkfield, 8, 60), hugo],
      jokes: [old_joke([:hugo], :visit, 20, 900)],
      invitations: [invitation_to(:funeral, hugo, [:ada])],
    )
  )
  expect tab.texts(css(".mirror h2")) == ["900 laughs"]

  tab.click("Go, for 4 evenings")
  expect tab.texts(css(".scene > :not(svg, footer)"))
    == ["Hugo's funeral", "You stand with Ada, and say goodbye to Hugo. Nothing more needs saying."]

  expect tab.texts(css(".mirror h2")) == ["900 laughs"]
}
