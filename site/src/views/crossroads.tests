import test_tabs { css }
import ../helpers { open_at }

with test_tabs

test "the year waits for a decision, and the job does what it said" {
  tab = open_at(27, 1)
  expect tab.is_visible("A job in Kingsbridge")
  expect tab.is_disabled("End the year") and tab.is_disabled("Drift on")
  friends = tab.count(css(".token"))

  tab.click("Invite Otto")
  expect tab.is_visible("You have something to decide first.")
  tab.click("Take the job")
  expect tab.texts(css(".home")) == ["Kingsbridge You live here"]
  expect tab.count(css(".token")) == friends + 2
  expect tab.has_text(css(".bill"), "for work") and not tab.is_disabled("End the year")
}

test "saying no changes nothing, and isn't asked again" {
  tab = open_at(27, 1)
  tab.click("Stay where you are")
  tab.reload()
  expect tab.count(css(".decision")) == 0 and tab.texts(css(".home")) == ["Larkfield You live here"]
}

test "retiring takes you to the town that was offered" {
  tab = open_at(67, 1)
  town = tab.texts(css(".decision h2"))[0].replace("Retire to ", "").replace("?", "")
  expect tab.texts(css(".home b")) != [town]
  tab.click("Move to {town}")
  expect tab.texts(css(".home b")) == [town]
}
