import test_tabs { css }
import ../helpers { open_life }
import ../rules/friend { Friend }
import ../rules/life { Life }
import ../rules/player { lived_until }
import ../staging { staged, two_circles_at }
import ../stories { story_of }

with test_tabs

test "the joke book says who each joke takes, with the best joke first" {
  tab = open_life(two_circles_at(30))
  expect tab.texts(css(".books tbody td:nth-child(2)")) == ["Otto or Kofi", "Jun"]
  expect tab.texts(css(".books tbody tr:first-child td:nth-child(n+3)")) == ["21", "28", "150"]
  tab.type("Find a joke or a friend", "Jun")
  tab.press("enter")
  expect tab.texts(css(".books tbody td:last-child")) == ["60"]
}

test "the joke book doesn't ask for the dead" {
  tab = open_life(two_circles_at(80, departed: [:otto, :jun]))
  expect tab.texts(css(".books tbody td:nth-child(2)")) == ["Kofi", "Only you know it now"]
}

test "the address book counts each friend's jokes, with the fondest friend first" {
  tab = open_life(two_circles_at(30))
  tab.click("Address book")
  expect tab.texts(css(".books tbody td:nth-child(5)")) == ["38", "32", "28", "16"]
  expect tab.texts(css(".books tbody td:nth-child(6)")) == ["1", "1", "0", "1"]
}

test "the address book has the age at which a friend died in place of their town" {
  friends = [Friend(:ada, 81, :larkfield, 8, 60), Friend(:dev, 90, :larkfield, 8, 50)]
  tab = open_life(staged(90, friends, departed: [:ada]))
  tab.click("Address book")
  expect tab.texts(css(".books tbody td:nth-child(2)")) == ["Died at 81", "Larkfield"]
}

test "the diary reopens an evening, which can still be made a tradition" {
  tab = open_life(Life(1))
  expect tab.is_visible("No jokes yet. Spend an evening with anyone, and there will be.")
  tab.click("Invite Jun")
  tab.click("Spend 3 evenings")
  tab.click("Good night")
  tab.click("Diary")
  expect tab.texts(css(".diary button")) == ["A visit with Jun 3 evenings · 1 laugh"]
  tab.click(css(".diary button"))
  tab.click("Meet every year")
  expect tab.texts(css(".traditions .entry")) == ["A visit with Jun Kept this year"]
}

test "a friend's jokes can still be found by their name after they've died" {
  tab = open_life(two_circles_at(80, departed: [:otto, :kofi]))
  tab.type("Find a joke or a friend", each("Otto", "Kofi"))
  tab.press("enter")
  expect tab.texts(css(".books tbody td:last-child")) == ["150"]
}

test "searching for any friend, living or dead, finds every joke that they were in on" {
  set_time_limit(120s)
  life = lived_until(90, each(1, 2))
  expect 0 < life.departed().size < life.friends.size
  tab = open_life(life)
  tab.type("Rows per page", "100")
  for friend in life.friends {
    tab.type("Find a joke or a friend", friend.person.first_name)
    tab.press("enter")
    found = tab.texts(css(".books .joke i"))
    for i, joke in life.book.jokes {
      if joke.circle.has(friend.person) { expect found.has(story_of(life, i).title) }
    }
  }
}

test "the diary gives each year's laughs, which the lifeline only tells a mouse" {
  var life = Life(1)
  _ = life.gather(life.plan_with([:otto, :kofi, :mateo], :visit))
  life.turn_year()
  tab = open_life(life)
  tab.press_in("Diary", "enter")
  expect tab.texts(css(".diary .laughs")) == ["3 laughs"]
}

test "every year's laughs on the lifeline are in the diary too" {
  set_time_limit(120s)
  tab = open_life(lived_until(each(45, 90), 1))
  tab.press_in("Diary", "enter")
  ages = tab.texts(css(".diary dt:has(+ dd .laughs)"))
  in_diary = tab.texts(css(".diary .laughs"))
  var on_lifeline = List<Text>()
  for n in reverse 1..=tab.count(css(".lived")) {
    tip = tab.attribute(css(".lived:nth-of-type({n})"), "data-tip") else panic("a bar has no tip")
    if not tip.ends_with(": 0 laughs") { on_lifeline.push(tip) }
  }

  expect List.filled_by(ages.size, i => "At {ages[i]}: {in_diary[i]}") == on_lifeline
}
