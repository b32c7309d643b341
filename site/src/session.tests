import test_tabs { BrowserTab, css, open_tab, wait }
import ./days { adas_wedding, go_to }
import ./helpers { open_life, save_elsewhere, saved_life }
import ./staging { two_circles_at }

with test_tabs

test "a yes to giving up one life doesn't erase the next, which another tab has begun" {
  first = open_life(two_circles_at(90))
  second = open_tab("/")
  first.click("New life")
  for button in ["New life", "Begin again", "Begin at twenty", "End the year"] {
    second.click(button)
  }

  first.click("Begin again")
  expect second.texts(css(".age")) == ["Age 21"]

  // The question is put again, about the life that's there now.
  expect first.has_text(css("dialog"), "You're only 21.")
  first.click("Begin again")
  expect second.is_visible("Begin at twenty") and first.count(css("dialog")) == 0
}

test "a first screen that's out of date doesn't begin over a saved life" {
  tab = open_tab("/")
  save_elsewhere(tab, two_circles_at(60), is_heard: false)
  tab.click("Begin at twenty")
  expect saved_life(tab) == two_circles_at(60) and tab.texts(css(".age")) == ["Age 60"]
}

test "a tab that's out of date doesn't end a year that it never showed" {
  tab = open_life(two_circles_at(59))
  save_elsewhere(tab, two_circles_at(60), is_heard: false)
  tab.click("End the year")
  expect saved_life(tab) == two_circles_at(60) and tab.texts(css(".age")) == ["Age 60"]
}

test "play goes on while the browser's storage is full, and is saved once there's room" {
  tab = open_life(Life(1))
  tab.set_storage_full(true)
  for _ in 0..2 {
    tab.click("End the year")
    wait(1s)
  }

  tab.set_storage_full(false)
  tab.click("End the year")
  expect saved_life(tab)?.age() == 23
}

// Each way to write the save, with the buttons that lead up to it and the one that does it.
table Move        | age: Int? | lead_up: List<Text>                 | button: Str {
  begin           | none      | []                                  | "Begin at twenty"
  give_up         | 20        | ["New life"]                        | "Begin again"
  gather          | 20        | ["Invite Otto"]                     | "Spend 3 evenings"
  start_tradition | 20        | ["Invite Otto", "Spend 3 evenings"] | "Meet every year"
  end_tradition   | 20        | []                                  | "End the tradition: A visit with Kofi"
  choose          | 27        | []                                  | "Take the job"
  end_year        | 20        | []                                  | "End the year"
  drift           | 20        | []                                  | "Drift on"
}

fn visiting_kofi_until(age: Int) -> Life {
  var life = Life(1)
  life.start_tradition(life.gather(life.plan_with([:kofi], :visit)))
  while life.age() < age {
    life.choose(:city_job, false)
    life.turn_year()
  }

  life
}

fn open_before(move: Move) -> BrowserTab {
  tab = if move.age is some(age) { open_life(visiting_kofi_until(age)) } else { open_tab("/") }
  for button in move.lead_up { tab.click(button) }
  tab
}

test "each move saves just what it does to the life that's shown" {
  move = each(Move.all)
  tab = open_before(move)
  var life = copy (saved_life(tab) else Life(1))
  tab.click(move.button)

  match move {
    :begin => life = Life(saved_life(tab)?.seed else 0)
    :give_up => {}
    :gather => _ = life.gather(life.plan_with([:otto], :visit))
    :start_tradition => life.start_tradition(copy life.calendar.this_year[1])
    :end_tradition => life.end_tradition(life.plan_with([:kofi], :visit))
    :choose => life.choose(:city_job, true)
    :end_year => life.turn_year()
    :drift => life.drift(5)
  }

  expect saved_life(tab) == if move == :give_up { none } else { some(life) }
}

test "no move changes a life that the tab hasn't shown, and the tab catches up" {
  move = each(Move.all)
  tab = open_before(move)

  // The other tab has played on, in the same year or a later one, or has begun another life.
  var newest = copy (saved_life(tab) else Life(1))
  match each(0..3) {
    0 => if newest.crossroads() is none {
      _ = newest.gather(newest.plan_with([:jun], :visit))
    } else {
      newest.end_tradition(newest.plan_with([:kofi], :visit))
    }
    1 => newest = visiting_kofi_until(newest.age() + 1)
    else => newest = Life(2)
  }

  save_elsewhere(tab, newest, is_heard: false)
  tab.click(move.button)
  expect saved_life(tab) == newest
  expect tab.texts(css(".age")) == ["Age {newest.age()}"]
    and tab.count(css(".planner, .scene")) == 0
  expect tab.texts(css(".year b")) == ["{newest.calendar.evenings_left()} evenings left"]
}

test "two tabs go to one invitation once, and not after the other has ended its year" {
  var life = adas_wedding()
  tab = open_life(life)
  if each(false, true) { life.turn_year() } else { _ = go_to(edit life, :ada) }
  save_elsewhere(tab, life, is_heard: false)
  tab.click("Go, for 10 evenings")
  expect saved_life(tab) == life and tab.count(css(".invitation")) == 0
}
