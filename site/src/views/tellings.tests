import test_tabs { css }
import ../helpers { open_life }
import ../rules/player { lived_until }

with test_tabs

test "a long list of jokes adds up to its heading, and to what the evening then pays" {
  life = lived_until(52, 1)
  expect not life.you.is_well_off
  tab = open_life(life)
  tab.click("Invite Otto")
  tab.click("Invite Mateo")
  amounts = tab.texts(css(".tellings li")).filter_map(row => (try row.cut_last('+').1).to_int())
  expect amounts.size == 5 and amounts[..4] == amounts[..4].sorted().reversed()
  expect tab.texts(css(".tellings h3 span")) == ["{amounts.sum()} laughs"]
  expect tab.texts(css(".tellings .muted span")) == ["and 15 more"]
  expect tab.texts(css(".terms dd")) == ["2% chance", "4 together + 2 for travel + 1 for work"]

  tab.click("Spend 7 evenings")
  expect tab.texts(css(".mirror h2")) == [laughs(life.book.laughs() + amounts.sum())]
}
