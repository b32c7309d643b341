import test_tabs { BoundingBox, BrowserTab, css, wait }
import ../helpers { open_life, staged }
import ../rules/friend { Friend }
import ../rules/life { Life }
import ../rules/people { Person }
import ../rules/towns { Town }

with test_tabs

// Ada is listed first, and lives in your town. Jun is listed last.
fn with_thirteen_friends(age: Int) -> Life {
  staged(age, List.filled_by(13, i => Friend(Person.all[i], age, Town.all[i % 5], 8, 50)))
}

// Whether all of it is in a window of this height, and clear of the year's candles.
fn is_on_screen(tab: BrowserTab, target: Str, height: F64) -> Bool {
  (box, year) = (tab.bounding_box(target), tab.bounding_box(css(".year")))
  box.y >= year.y + year.height and box.y + box.height <= height
}

test "on a phone, picking a friend shows the price, and one more tap shows the planner" {
  tab = open_life(with_thirteen_friends(55))
  tab.resize(390, 800)
  list = tab.bounding_box(css(".map"))
  tab.tap("Invite Ada")
  wait(1s)
  expect tab.bounding_box(css(".map")) == list
  expect tab.is_visible("3 evenings") and is_on_screen(tab, css("b", text: "3 evenings"), 800.0)

  tab.tap("See the plan")
  wait(1s)
  expect is_on_screen(tab, css(".planner"), 800.0)
  tab.tap("Invite Jun")
  expect tab.texts(css(".planner h2")) == ["Introducing Ada and Jun"]
}
