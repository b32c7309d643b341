import test_tabs { BrowserTab, css, wait }
import ../days { adas_birthday, adas_wedding }
import ../helpers { open_life, save_elsewhere, saved_life }
import ../rules/player { lived_until }
import ../staging { two_circles_at }

with test_tabs

test "a double click ends one year, and a click a second later ends the next" {
  tab = open_life(Life(1))
  tab.double_click("End the year")
  expect tab.texts(css(".age")) == ["Age 21"] and tab.is_visible("40 evenings left")
  wait(1s)
  tab.click("End the year")
  expect tab.texts(css(".age")) == ["Age 22"]
}

table Turn | button: Str    | years: Int {
  end_year | "End the year" | 1
  drift    | "Drift on"     | 5
}

fn after(turn: Turn, take life: Life) -> Life {
  life.drift(turn.years)
  life
}

type Hand = mouse | finger

// Presses one spot on the screen, whatever the presses before have moved there.
fn press_repeatedly(tab: BrowserTab, button: Str, hand: Hand, gaps: [Duration]) {
  spot = tab.bounding_box(button)
  for gap in [0ms] + gaps {
    wait(gap)
    (x, y) = (spot.x + spot.width / 2.0, spot.y + spot.height / 2.0)
    scrolled = -tab.bounding_box(css("html")).y
    match hand {
      :mouse => {
        tab.point_at(css("html"), x, y + scrolled)
        tab.pointer_down()
        tab.pointer_up()
      }
      :finger => {
        tab.finger_down(css("html"), x, y + scrolled)
        tab.finger_up()
      }
    }
  }
}

// At 26 the first press brings a decision, and at 89 the portrait, so the page moves under the
// second.
test "a double press leaves the same life as one press, and the same account of it" {
  set_time_limit(120s)
  (life, turn, hand) = (lived_until(each(26, 51, 89), 1), each(Turn.all), each(Hand.all))
  tab = open_life(life)
  if hand == :finger { tab.resize(390, 800) }
  press_repeatedly(tab, turn.button, hand, [150ms])

  expected = after(turn, life)
  expect saved_life(tab) == expected and tab.count(css(".planner")) == 0
  if expected.age() == 55 { expect tab.is_visible("4 years go by") }
}

test "a slow double press counts once, and so does a triple one" {
  set_time_limit(120s)
  tab = open_life(two_circles_at(56))
  gaps: List<Duration> = if each(false, true) { [300ms, 300ms] } else { [450ms] }
  press_repeatedly(tab, "End the year", each(Hand.all), gaps)
  expect saved_life(tab)?.age() == 57
}

test "a double click in a tab that's out of date only catches up, as one click does" {
  tab = open_life(two_circles_at(59))
  newest = if each(false, true) { two_circles_at(60) } else { Life(2) }
  save_elsewhere(tab, newest, is_heard: false)
  tab.double_click(each(Turn.all).button)
  expect saved_life(tab) == newest
}

test "presses a second apart each count at once, by mouse, finger or key" {
  set_time_limit(120s)
  var life = two_circles_at(44)
  (tab, turn, way) = (open_life(life), each(Turn.all), each(0..4))
  for _ in 0..3 {
    match way {
      0 => tab.click(turn.button)
      1 => tab.tap(turn.button)
      2 => tab.press_in(turn.button, "enter")
      else => tab.press_in(turn.button, "space")
    }

    life = after(turn, life)
    expect saved_life(tab) == life
    wait(1s)
  }
}

test "keys count however quickly they're pressed" {
  tab = open_life(Life(1))
  for _ in 0..3 { tab.press_in("End the year", "enter") }
  expect tab.texts(css(".age")) == ["Age 23"]
}

expect reminder(adas_wedding().invitations + adas_birthday(is_in_mourning: true).invitations)
  == "Ada's wedding and 2 more"
