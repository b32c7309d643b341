import test_tabs { css }
import ../helpers { open_at }
import ../rules/player { lived_until }

with test_tabs

test "the year waits for a decision, and the job does what it said" {
  tab = open_at(27, 1)
  expect tab.is_visible("A job in Kingsbridge")
  expect tab.is_disabled("End the year") and tab.is_disabled("Drift on")
  friends = tab.count(css(".token"))

  tab.click("Invite Otto")
  expect tab.is_visible("You have something to decide first.")
  tab.click("Take the job")
  expect tab.texts(css(".home")) == ["Kingsbridge You live here"]
  expect tab.count(css(".token")) == friends + 2
  expect tab.has_text(css(".bill"), "for work") and not tab.is_disabled("End the year")
}

test "saying no to the job leaves you where you live, and it isn't offered again" {
  tab = open_at(27, 1)
  tab.click("Stay where you are")
  tab.reload()
  expect tab.count(css(".decision")) == 0 and tab.texts(css(".home")) == ["Larkfield You live here"]
}

test "retiring takes you to the town that was offered" {
  tab = open_at(67, 1)
  town = tab.texts(css(".decision h2"))[0].replace("Retire to ", "").replace("?", "")
  expect tab.texts(css(".home b")) != [town]
  tab.click("Move to {town}")
  expect tab.texts(css(".home b")) == [town]
}

test "the offer to retire says whom you'd join and whom you'd leave" {
  life = lived_until(67, 1)
  living_in_port_lumen =
    life.friends.filter(friend => friend.town == :port_lumen and not friend.is_gone)
  there = names(living_in_port_lumen.map(friend => friend.person))
  expect retiring(life).title == "Retire to Port Lumen?"
  expect retiring(life).gain == "You'd be near {there}."
  expect retiring(life).cost == "You'd be leaving Otto, Kofi, Jun, Hugo, Greta and Lena."
}
