import test_tabs { BrowserTab, css }
import ../days { invitation_to }
import ../helpers { open_life }
import ../rules/friend { Feeling, Fondness }
import ../staging { late_hugo, six_strangers, staged }

with test_tabs

// In this life Otto and Kofi know each other, Mateo knows nobody, and Jun hardly knows you.
const seed = 1

test "a visit costs what the planner says, and burns that many candles" {
  tab = open_life(Life(seed))
  tab.click("Invite Kofi")
  tab.click("Invite Otto")
  expect tab.texts(css(".planner h2")) == ["A visit with Otto and Kofi"]
  expect tab.texts(css(".terms dd")) == ["Certain", "4 together"]
  expect tab.count(css(".candle-planned")) == 4

  tab.click("Spend 4 evenings")
  expect tab.is_visible("36 evenings left")
  expect tab.count(css(".candle-spent")) == 4 and tab.count(css(".candle-free")) == 36
  expect tab.texts(css(".token")) == ["Otto 6", "Kofi 7", "Mateo 10", "Jun 12"]

  tab.click("End the year")
  expect tab.texts(css(".age")) == ["Age 21"] and tab.is_visible("40 evenings left")
}

test "picking strangers makes an introduction, and unpicking one makes a visit again" {
  tab = open_life(Life(seed))
  tab.click("Invite Otto")
  tab.click("Invite Mateo")
  expect tab.is_visible("Introducing Otto and Mateo") and tab.is_disabled("Trip")
  tab.click("Introduction")
  tab.click("Invite Mateo")
  expect tab.is_visible("A visit with Otto") and tab.is_disabled("Introduction")
  tab.click("Never mind")
  expect tab.count(css(".planner")) == 0 and tab.is_visible("40 evenings left")
}

test "a friend who won't come says why, and nothing can be spent on nobody" {
  tab = open_life(Life(seed))
  tab.click("Invite Jun")
  tab.click("Trip")
  expect tab.texts(css(".guests li"))
    == ["Jun doesn't feel close enough yet. Try a visit, just the two of you."]
  expect tab.is_visible("Nobody would come.") and tab.is_disabled("Not this time")
  expect tab.count(css(".candle-planned")) == 0
}

test "the planner says when a friend's evenings have run out, and when yours have" {
  var life = Life(seed)
  for i in 0..13 {
    _ = life.gather(life.plan_with([life.friends[i % 4].person], :visit))
  }

  tab = open_life(life)
  tab.click("Invite Otto")
  tab.click("Invite Kofi")
  expect tab.texts(css(".guests li"))
    == ["Otto has 0 evenings free this year, and would need 2.", "Kofi would love to."]
  expect tab.is_visible("That takes 3 evenings, and you have 1 left.")
  expect tab.is_disabled("Not this time")
}

test "the planner refuses six guests, and an introduction to which only one would come" {
  (picks, refusal) = each(
    (6, "There's only room for 5 guests."),
    (2, "Among those who'd come, there's nobody to introduce."),
  )
  life = six_strangers()
  tab = open_life(life)
  for friend in life.friends[..picks] { tab.click("Invite {friend.person.first_name}") }
  expect tab.texts(css(".obstacle")) == [refusal]
  expect tab.is_disabled("Not this time") and tab.count(css(".candle-planned")) == 0
}

test "only the jokes of those who would come are promised" {
  var life = Life(seed)
  _ = life.gather(life.plan_with([:otto, :kofi], :visit))
  _ = life.gather(life.plan_with([:jun], :visit))

  _ = life.gather(life.plan_with([:mateo], :visit))

  // Three years later, Jun has become too distant to come out in company.
  for _ in 0..3 { life.turn_year() }
  tab = open_life(life)
  tab.click("Invite Mateo")
  expect tab.texts(css(".tellings h3")) == ["Sure to come up 1 laugh"]
  tab.click("Invite Otto")
  tab.click("Invite Kofi")
  tab.click("Invite Jun")
  expect tab.texts(css(".tellings h3")) == ["Sure to come up 3 laughs"]
  expect tab.count(css(".tellings li")) == 2
}

// Ada avoids Dev, and you met them and Esme in that order.
fn adas_trio(fondness: Fondness, for_esme: Feeling) -> List<Friend> {
  var ada = Friend(:ada, 30, :larkfield, 8, fondness)
  var dev = Friend(:dev, 30, :larkfield, 6, 100), esme = Friend(:esme, 30, :larkfield, 8, 100)
  ada.meet(:dev, :avoids)
  dev.meet(:ada, :avoids)
  ada.meet(:esme, for_esme)
  esme.meet(:ada, for_esme)
  dev.meet(:esme, :likes)
  esme.meet(:dev, :likes)
  [ada, dev, esme]
}

fn asking(friends: [Friend], guests: [Str]) -> BrowserTab {
  tab = open_life(staged(30, friends))
  for name in guests { tab.click("Invite {name}") }
  tab
}

fn first_answer(tab: BrowserTab) -> Text { tab.texts(css(".guests li"))[0] }

const not_close = "Ada doesn't feel close enough yet. Try a visit, just the two of you."

test "a friend who'd come for someone they adore, but for a guest they avoid, says so" {
  (fondness, with_dev, without_dev) = each(
    (50, "Ada would rather not, if Dev is asked.", "Ada will come."),
    (40, "Ada would rather not, if Dev is asked.", "Ada will come."),
    (39, not_close, not_close),
  )
  tab = asking(adas_trio(Fondness(fondness), :adores), ["Ada", "Dev", "Esme"])
  tab.click("Trip")
  expect first_answer(tab) == with_dev
  tab.click("Invite Dev")
  expect first_answer(tab) == without_dev
}

test "so does a distant friend who'd see you alone, but not at a funeral, which takes 25" {
  friends = adas_trio(10, :likes)
  expect first_answer(asking(friends, ["Ada", "Dev"])) == "Ada would rather not, if Dev is asked."

  hugo = late_hugo(30)
  funeral = invitation_to(:funeral, hugo, [:ada, :dev])
  expect first_answer(open_life(staged(30, friends + [hugo], invitations: [funeral]))) == not_close
}

test "they name everyone they avoid who has the time, in the order that you met them" {
  var friends = adas_trio(60, :avoids)
  (is_dev_busy, reason) = each((false, "Dev and Esme are"), (true, "Esme is"))
  if is_dev_busy { friends[1].attend(:trip) }
  expect first_answer(asking(friends, ["Esme", "Dev", "Ada"]))
    == "Ada would rather not, if {reason} asked."
}

test "so do an invitation's guests, whatever the order of its list" {
  hugo = Friend(:hugo, 30, :larkfield, 8, 80)
  wedding = invitation_to(:wedding, hugo, [:hugo, :dev, :esme, :ada])
  tab = open_life(staged(30, adas_trio(60, :avoids).reversed() + [hugo], invitations: [wedding]))
  expect tab.texts(css(".guests li"))[3] == "Ada would rather not, if Esme and Dev are asked."
}

expect itemized(Bill { company: 5, travel: 2, children: 0, work: 1 })
  == "5 together + 2 for travel + 1 for work"
