import test_tabs { css, open_tab }
import ./helpers { open_at, open_life }
import ./rules/life { Life }

with test_tabs

test "the face that you choose is the one you begin with, even after a reload" {
  tab = open_tab("/")
  tab.click("Umber")
  tab.click("Begin at twenty")
  tab.reload()
  expect tab.attribute(css(".frame svg"), "aria-label") == "Your face at 20, with 0 creases"
  expect tab.count(css(`.frame path[fill="#7a4b32ff"]`)) == 1
}

test "README.md's first evening goes as it says, in any new life" (seed: u32) {
  set_time_limit(120s)
  tab = open_life(Life(seed))
  expect tab.is_visible("Who will you see?")
  expect tab.texts(css(".ideas small"))[0] == "Not seen yet this year · 3 evenings"
  tab.click(css(".ideas li:first-child button"))
  tab.click("Spend 3 evenings")

  expect tab.texts(css(".scene h2"))[0].starts_with("A visit with ")
  expect tab.texts(css(".scene h3")) == ["A new running joke 1 laugh"]
  expect tab.is_visible("37 evenings left") and tab.is_visible("11 more to your first crease.")
}

test "a reload gives no evening back, and drops a plan that wasn't held" {
  tab = open_life(Life(1))
  tab.click("Invite Otto")
  tab.click("Spend 3 evenings")
  tab.click("Invite Kofi")
  tab.reload()
  expect tab.is_visible("37 evenings left") and tab.count(css(".planner")) == 0
}

test "two tabs spend the same forty evenings" {
  first = open_life(Life(1))
  second = open_tab("/")
  first.click("Invite Otto")
  second.click("Invite Kofi")
  first.click("Spend 3 evenings")
  expect second.is_visible("37 evenings left") and second.count(css(".planner")) == 0

  second.click("Invite Kofi")
  second.click("Spend 3 evenings")
  expect first.is_visible("34 evenings left")

  first.click("Drift on")
  second.click("New life")
  second.click("Begin again")
  expect first.is_visible("Begin at twenty")
}

test "a save that breaks the rules isn't played" {
  var life = Life(1)
  _ = life.gather(life.plan_with([:otto], :visit))
  tab = open_life(life)
  saved = tab.stored(:local, "laugh-lines") else panic("nothing was saved")
  expect saved.contains(`"evenings":3`)

  tab.store(:local, "laugh-lines", saved.replace(`"evenings":3`, `"evenings":41`))
  tab.reload()
  expect tab.is_visible("The life that was saved here couldn't be read.")
  tab.click("Begin at twenty")
  expect tab.is_visible("40 evenings left")
}

test "no screen is wider than a phone" {
  set_time_limit(120s)
  tab = open_at(each(20, 67, 90), 1)
  tab.resize(360, 740)
  expect not tab.overflows_horizontally(css("html"))
  tab.click("New life")
  tab.click("Begin again")
  expect not tab.overflows_horizontally(css("html"))
}

test "random clicking breaks nothing, at any age" {
  set_time_limit(120s)
  tab = open_at(each(20, 42, 88), 2)
  tab.run_random_steps(80)
}
