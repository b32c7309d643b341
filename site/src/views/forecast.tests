import test_tabs { BrowserTab, css }
import ../days { invitation_to }
import ../helpers { open_life }
import ../rules/friend { Feeling, Fondness }
import ../staging { late_hugo, staged }

with test_tabs

// Ada avoids Dev, and you met them and Esme in that order.
fn adas_trio(fondness: Fondness, for_esme: Feeling) -> List<Friend> {
  var ada = Friend(:ada, 30, :larkfield, 8, fondness)
  var dev = Friend(:dev, 30, :larkfield, 6, 100), esme = Friend(:esme, 30, :larkfield, 8, 100)
  ada.meet(:dev, :avoids)
  dev.meet(:ada, :avoids)
  ada.meet(:esme, for_esme)
  esme.meet(:ada, for_esme)
  dev.meet(:esme, :likes)
  esme.meet(:dev, :likes)
  [ada, dev, esme]
}

fn asking(friends: [Friend], guests: [Str]) -> BrowserTab {
  tab = open_life(staged(30, friends))
  for name in guests { tab.click("Invite {name}") }
  tab
}

fn first_answer(tab: BrowserTab) -> Text { tab.texts(css(".guests li"))[0] }

const not_close = "Ada doesn't feel close enough yet. Try a visit, just the two of you."

test "a friend who'd come for someone they adore, but for a guest they avoid, says so" {
  (fondness, with_dev, without_dev) = each(
    (50, "Ada would rather not, if Dev is asked.", "Ada will come."),
    (40, "Ada would rather not, if Dev is asked.", "Ada will come."),
    (39, not_close, not_close),
  )
  tab = asking(adas_trio(Fondness(fondness), :adores), ["Ada", "Dev", "Esme"])
  tab.click("Trip")
  expect first_answer(tab) == with_dev
  tab.click("Invite Dev")
  expect first_answer(tab) == without_dev
}

test "a distant friend names a guest they avoid at a visit, but not at a funeral, which takes 25" {
  friends = adas_trio(10, :likes)
  expect first_answer(asking(friends, ["Ada", "Dev"])) == "Ada would rather not, if Dev is asked."

  hugo = late_hugo(30)
  funeral = invitation_to(:funeral, hugo, [:ada, :dev])
  expect first_answer(open_life(staged(30, friends + [hugo], invitations: [funeral]))) == not_close
}

test "a friend who is put off names all they avoid who have the time, in the order you met them" {
  var friends = adas_trio(60, :avoids)
  (is_dev_busy, reason) = each((false, "Dev and Esme are"), (true, "Esme is"))
  if is_dev_busy { friends[1].attend(:trip) }
  expect first_answer(asking(friends, ["Esme", "Dev", "Ada"]))
    == "Ada would rather not, if {reason} asked."
}

test "an invitation's guest names those they avoid in the order you met them, and not the list's" {
  hugo = Friend(:hugo, 30, :larkfield, 8, 80)
  wedding = invitation_to(:wedding, hugo, [:hugo, :dev, :esme, :ada])
  tab = open_life(staged(30, adas_trio(60, :avoids).reversed() + [hugo], invitations: [wedding]))
  expect tab.texts(css(".guests li"))[3] == "Ada would rather not, if Esme and Dev are asked."
}

expect itemized(Bill { company: 5, travel: 2, children: 0, work: 1 })
  == "5 together + 2 for travel + 1 for work"
