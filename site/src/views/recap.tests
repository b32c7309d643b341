import test_tabs { BrowserTab, css, wait }
import ../days { adas_birthday }
import ../helpers { open_life, saved_life }
import ../rules/fate { News }
import ../rules/friend { Friend }
import ../rules/life { Life }
import ../rules/people { Person }
import ../rules/player { lived_until }
import ../staging { staged }

with test_tabs

test "the recap adds up the years that were just passed, and no others" {
  var life = Life(1)
  life.start_tradition(life.gather(life.plan_with([:otto, :kofi], :visit)))
  tab = open_life(life)
  tab.click("End the year")
  expect tab.texts(css(".summary")) == ["1 gathering and 2 laughs. 36 evenings slipped away."]
  expect tab.count(css(".recap .joke")) == 1

  tab.click("End the tradition: A visit with Otto and Kofi")
  wait(1s)
  tab.click("Drift on")
  expect tab.texts(css(".age")) == ["Age 25"] and tab.is_visible("4 years go by")
  expect tab.texts(css(".summary")) == ["You saw nobody. 160 evenings slipped away."]
  expect tab.count(css(".recap .joke")) == 0
  expect tab.has_text(css(".recap .momentous"), "at work.")
}

test "a new crease is announced with its circle" {
  var life = Life(1)
  while life.creases.is_empty() {
    life.turn_year()
    _ = life.gather(life.plan_with([:otto, :kofi], :visit))
  }

  tab = open_life(life)
  tab.click("End the year")
  expect tab.texts(css(".wrinkle")) == ["Smile lines, from Otto and Kofi."]
}

expect summary([PastYear { gatherings: 7, evenings: 40, laughs: 1200 }])
  == "7 gatherings and 1,200 laughs. Not an evening wasted."

test "news is told in the year that it comes, and the diary keeps it under that age" {
  tab = open_life(Life(1))
  tab.click("Drift on")
  arrival = tab.texts(css(".recap .momentous"))[0].cut('.').0
  tab.click("Diary")
  expect tab.texts(css(".diary dt"))[0] == "25" and tab.texts(css(".diary dd"))[0].contains(arrival)

  wait(1s)
  tab.click("End the year")
  expect tab.count(css(".recap .momentous")) == 0
}

fn quinn_at(age: Int, eases: Int, begins: Int) -> Life {
  chronicle = [
    Entry { age: eases, news: :work_eases(:quinn) },
    Entry { age: begins, news: :gets_busy(:quinn) },
  ]
  staged(age, [Friend(:quinn, 55, :larkfield, 8, 50)], chronicle: chronicle)
}

test "work that eases and begins again in one year is only told as beginning" {
  tab = open_life(quinn_at(55, 55, 55))
  expect tab.texts(css(".news")) == ["Quinn is swallowed by work."]
  tab.click("Diary")
  expect tab.texts(css(".diary dd"))[0] == "Quinn is swallowed by work."
}

test "work that eases one year and begins the next has a line in each" {
  tab = open_life(quinn_at(55, 54, 55))
  tab.click("Diary")
  expect tab.texts(css(".diary dt"))[..2] == ["55", "54"]
  expect tab.texts(css(".diary dd"))[..2]
    == ["Quinn is swallowed by work.", "Quinn comes up for air at work."]
}

// What one of a friend's burdens does in a year.
type Course = stays | ends | begins | ends_and_begins
type FriendsYear { children: Course, work: Course }

test "the recap and the diary tell how each burden came out of its year" (
  courses: [[FriendsYear; 2]; 2],
) {
  set_time_limit(120s)
  people: [Person; 2] = [:ada, :quinn]
  var chronicle = List<Entry>(), owed = List.filled(2, List<Text>())
  for year, friends in courses {
    for i, person in people {
      for (course, end, beginning) in [
        (friends[i].children, News.children_grow(person), News.has_child(person)),
        (friends[i].work, News.work_eases(person), News.gets_busy(person)),
      ] {
        age = 38 + year
        if course is :ends | :ends_and_begins { chronicle.push(Entry { age, news: end }) }
        if course is :begins | :ends_and_begins { chronicle.push(Entry { age, news: beginning }) }
        if course != :stays {
          owed[year].push(headline(if course == :ends { end } else { beginning }))
        }
      }
    }
  }

  friends = people.map(person => Friend(person, 39, :larkfield, 8, 50))
  tab = open_life(staged(39, friends, chronicle: chronicle))
  expect tab.texts(css(".news")) == owed[1]
  tab.click("Diary")
  expect tab.texts(css(".diary dd:not(:last-child)"))
    == owed.reversed().filter(lines => not lines.is_empty()).map(lines => lines.join(" "))
}

test "drifting tells of a burden that ends and begins again in one year only as beginning" {
  (life, relief, burden) = each(
    (lived_until(52, 1), "Otto comes up for air at work.", "Otto is swallowed by work."),
    (
      lived_until(34, 23),
      "Ada no longer needs a babysitter.",
      "Ada has a baby, and far fewer evenings.",
    ),
  )
  tab = open_life(life)
  tab.click("Drift on")
  expect tab.texts(css(".news")).has(burden) and not tab.texts(css(".news")).has(relief)
}

test "a wedding is in the recap and the diary" {
  friends = [Friend(:ada, 30, :larkfield, 8, 10)]
  tab = open_life(staged(30, friends, chronicle: [Entry { age: 30, news: :marries(:ada) }]))
  expect tab.texts(css(".news")) == ["Ada is getting married."]
  tab.click("Diary")
  expect tab.texts(css(".diary dd"))[0] == "Ada is getting married."
}

test "the recap and the diary say which invitations you went to, and which you missed" {
  tab = open_life(adas_birthday(is_in_mourning: true))
  tab.click("Diary")
  tab.click(css(".invitation:last-child button"))
  expect tab.texts(css(".diary p"))[0]
    == "You're asked to Ada's 50th birthday. You went to Hugo's funeral."
  expect tab.texts(css(".diary button")) == ["Hugo's funeral 4 evenings · 0 laughs"]

  told: List<Text> = ["You missed Ada's 50th birthday.", "You went to Hugo's funeral."]
  tab.press_in("End the year", "enter")
  expect tab.texts(css(".outcome")) == told
  tab.press_in("End the year", "enter")
  expect tab.count(css(".outcome")) == 0
  expect tab.texts(css(".diary > *")).join(": ").contains("50: {told.join(" ")}: 20")
}

// Opens a save in the format that has no list of invitations.
fn open_without_invitations(age: Int, adas_age: Int) -> BrowserTab {
  tab = open_life(staged(age, [Friend(:ada, adas_age, :larkfield, 8, 80)]))
  saved = tab.stored(:local, "laugh-lines") else panic("nothing was saved")
  expect saved.contains(`,"invitations":[]`)
  tab.store(:local, "laugh-lines", saved.replace(`,"invitations":[]`, ""))
  tab.reload()
  tab
}

test "a save with no list of invitations drifts up to a birthday, and drifting again misses it" {
  tab = open_without_invitations(47, 48)
  tab.press_in("Drift on", "enter")
  expect tab.texts(css(".age")) == ["Age 49"] and tab.is_visible("40 evenings left")
  expect tab.texts(css(".invitation h2")) == ["Ada's 50th birthday"]
  tab.press("enter")
  expect tab.texts(css(".age")) == ["Age 54"] and tab.count(css(".invitation")) == 0
  expect tab.texts(css(".outcome")) == ["You missed Ada's 50th birthday."]
}

test "a save with no list of invitations gets none in its own year, and loses nothing for it" {
  tab = open_without_invitations(49, 50)
  expect tab.count(css(".invitation")) == 0
  tab.click("End the year")
  expect saved_life(tab)?.friend(:ada)?.fondness == 74 and tab.count(css(".outcome")) == 0
}
