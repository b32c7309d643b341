import test_tabs { css }
import ../helpers { open_life }
import ../rules/life { Life }
import ../rules/player { lived_until }
import ../staging { six_strangers }

with test_tabs

test "the map shows each friend's free evenings and fondness, and how far each town is" {
  tab = open_life(Life(1))
  expect tab.texts(css(".token")) == ["Otto 8", "Kofi 9", "Mateo 10", "Jun 12"]
  expect tab.attribute(css(`[aria-label="Invite Kofi"] circle`), "stroke-dasharray") == "32 100"
  expect tab.texts(css(".town")) == [
    "Larkfield You live here", "Highcombe +2 evenings", "Saltby +2 evenings",
    "Kingsbridge +2 evenings", "Port Lumen +5 evenings",
  ]
}

test "picking a friend marks those they have never met, and picking them again undoes it" {
  tab = open_life(Life(1))
  tab.click("Invite Otto")
  expect tab.texts(css(".token:has(.tie-unmet)")) == ["Mateo 10", "Jun 12"]
  tab.click("Invite Otto")
  expect tab.count(css(".tie")) == 0
}

test "the map has just the living, and marks who has children or heavy work" {
  life = lived_until(each(36, 86), 2)
  living = life.friends.filter(friend => not friend.is_gone)
  parents = living.filter(friend => friend.burdens.children > 0)
  workers = living.filter(friend => friend.burdens.work > 0)
  expect living.size < life.friends.size or parents.size != workers.size

  tab = open_life(life)
  expect tab.count(css(".token")) == living.size
  expect tab.count(css(".burden.children")) == parents.size
  expect tab.count(css(".burden.work")) == workers.size
}

test "a friend's tip says Friendly from a fondness of 25, Close from 55 and Dear from 80" {
  life = six_strangers()
  tab = open_life(life)
  openings = life.friends.map(friend => {
    tip = tab.attribute("Invite {friend.person.first_name}", "data-tip")
      else panic("there's no tip")
    Text(tip.cut(',').0)
  })

  expect openings == ["Distant", "Friendly", "Friendly", "Close", "Close", "Dear"]
}
