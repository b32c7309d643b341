import test_tabs { BrowserTab, css, wait }
import ../helpers { open_life }
import ../rules/friend { Friend }
import ../rules/life { Life }
import ../rules/people { Person }
import ../rules/towns { Town }
import ../staging { staged }

with test_tabs

// Ada is listed first, and lives in your town. Jun is listed last.
fn with_thirteen_friends(age: Int) -> Life {
  staged(age, List.filled_by(13, i => Friend(Person.all[i], age, Town.all[i % 5], 8, 50)))
}

// Whether all of it is in a window of this height, and clear of the year's candles.
fn is_on_screen(tab: BrowserTab, target: Str, height: F64) -> Bool {
  (box, year) = (tab.bounding_box(target), tab.bounding_box(css(".year")))
  box.y >= year.y + year.height and box.y + box.height <= height
}

test "on a phone, picking a friend shows the price, and one more tap shows the planner" {
  tab = open_life(with_thirteen_friends(55))
  tab.resize(390, 800)
  list = tab.bounding_box(css(".map"))
  tab.tap("Invite Ada")
  wait(1s)
  expect tab.bounding_box(css(".map")) == list
  expect tab.is_visible("3 evenings") and is_on_screen(tab, css("b", text: "3 evenings"), 800.0)

  tab.tap("See the plan")
  wait(1s)
  expect is_on_screen(tab, css(".planner"), 800.0)
  tab.tap("Invite Jun")
  expect tab.texts(css(".planner h2")) == ["Introducing Ada and Jun"]
}

// At 43 a decision is waiting, which lies on the desk above the planner.
test "wherever the desk is below the map, every pick shows what the planner says of it" {
  set_time_limit(120s)
  (width, height, age) = each((390, 800, 55), (320, 568, 43), (844, 390, 55), (860, 800, 55))
  life = with_thirteen_friends(age)
  tab = open_life(life)
  tab.resize(width, height)
  wait(2s)

  // The sixth guest is one too many.
  for friend in life.friends {
    token = "Invite {friend.person.first_name}"
    tab.hover(token)
    list = tab.bounding_box(css(".map"))
    tab.tap(token)
    wait(1s)
    expect tab.attribute(token, "aria-pressed") == "true" and tab.bounding_box(css(".map")) == list

    button = tab.texts(css(".planner .primary"))[0]
    expect tab.texts(css(".plan-bar b")) == [button.strip_prefix("Spend ") else "Can't be held"]
    expect is_on_screen(tab, css(".plan-bar"), F64(height))
  }

  tab.tap("See the plan")
  wait(1s)
  expect is_on_screen(tab, css(".planner h2"), tab.bounding_box(css(".plan-bar")).y)
  tab.tap("Never mind")
  expect tab.count(css(".plan-bar")) == 0
}

test "on a narrow screen, picking a friend doesn't move the list, even with the mirror in sight" {
  set_time_limit(120s)
  tab = open_life(with_thirteen_friends(55))
  tab.resize(each(390, 820), 1000)
  wait(2s)
  tokens = Person.all[..13].map(person => "Invite {person.first_name}")
  lowest = tokens.max_by(token => tab.bounding_box(token).y) else panic("there are friends")
  tab.scroll_by(css(".year"), 0.0, tab.bounding_box(lowest).y - 160.0)
  wait(1s)
  list = tab.bounding_box(css(".map"))
  expect list.y < 0.0 and tab.bounding_box(css(".mirror")).y < 900.0

  for _ in 0..2 {
    tab.tap(lowest)
    wait(1s)
    expect tab.bounding_box(css(".map")) == list
  }
}

test "on a phone, the plan's bar covers no friend that Tab comes to, nor the foot of the page" {
  set_time_limit(120s)
  tab = open_life(with_thirteen_friends(55))
  tab.resize(390, 800)
  tab.press_in("Invite Ada", "enter")
  bar = tab.bounding_box(css(".plan-bar"))
  for _ in 0..12 {
    tab.press("tab")
    expect is_on_screen(tab, css(".token:focus"), bar.y)
  }

  tab.press("tab")
  tab.press("enter")
  expect tab.is_focused(css(".planner"))

  tab.scroll_by(css(".planner"), 0.0, 10_000.0)
  wait(1s)
  books = tab.bounding_box(css(".books"))
  expect books.y + books.height <= bar.y
}

test "a screen that has the desk beside the map has no bar for the plan's price" {
  set_time_limit(120s)
  tab = open_life(with_thirteen_friends(55))
  tab.resize(each(861, 1400), 800)
  tab.click("Invite Ada")
  expect tab.is_visible("Spend 3 evenings") and not tab.is_visible("See the plan")
}
