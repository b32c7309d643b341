import test_tabs { css, wait }
import ../days { adas_birthday, adas_party, adas_wedding, hugos_funeral, invitation_to }
import ../helpers { open_life, saved_life }
import ../rules/friend { Fondness, Friend }
import ../rules/people { Person }
import ../rules/towns { Town }
import ../staging { late_hugo, staged, tradition_of }

with test_tabs

test "a wedding goes as its invitation says, once, and can't be made a tradition" {
  tab = open_life(adas_wedding())
  expect tab.texts(css(".invitation h2")) == ["Ada's wedding"]
  expect tab.is_visible("You're invited to Port Lumen, this year only.")
  expect tab.texts(css(".invitation .guests b")) == ["Ada", "Dev", "Esme"]
  expect tab.texts(css(".invitation dd"))
    == ["Certain", "4 together + 5 for travel + 1 for children"]
  expect tab.is_visible("Missing it costs a quarter of their fondness: 15 with Ada.")

  tab.double_click("Go, for 10 evenings")
  expect tab.is_visible("30 evenings left") and tab.count(css(".invitation")) == 0
  expect tab.texts(css(".scene h2, .scene h3")) == ["Ada's wedding", "A new running joke 3 laughs"]
  expect tab.count(css(".laugher")) == 4 and tab.count(css(".scene input")) == 0
  tab.reload()
  expect tab.is_visible("30 evenings left") and tab.count(css(".invitation")) == 0
}

test "an invitation that you can't take up still gives its price, and says why" {
  (life, reason) = each(
    (adas_wedding(evenings_left: 9), "That takes 10 evenings, and you have 9 left."),
    (adas_wedding(age: 43), "You have something to decide first."),
  )
  tab = open_life(life)
  expect tab.is_disabled("Go, for 10 evenings") and tab.texts(css(".obstacle")) == [reason]
}

test "an invitation says why the others wouldn't come, and going keeps one tradition" {
  tab = open_life(adas_party())
  expect tab.texts(css(".invitation .guests li")) == [
    "Ada would love to.",
    "Kofi would love to.",
    "Esme would rather not, if Kofi is asked.",
    "Dev has 1 evening free this year, and would need 2.",
  ]

  tab.click("Go, for 4 evenings")
  expect tab.texts(css(".scene h2")) == ["Ada's 50th birthday"]
  expect tab.has_text(css(".story"), "Ada") and tab.is_visible("It's yours, with Kofi and Ada.")
  expect tab.texts(css(".traditions .entry"))
    == ["A visit with Ada Will take 3 evenings", "A visit with Kofi and Ada Kept this year"]
}

test "a funeral retells the jokes that it promised, in a quiet scene" {
  tab = open_life(hugos_funeral())
  promised = tab.texts(css(".invitation .tellings li"))
  expect promised.map(row => Text(row.cut_last('+').1 else "")) == ["48", "4"]
  expect tab.texts(css(".invitation .guests li")) == ["Ada will come.", "Dev will come."]
  expect tab.texts(css(".invitation dd")) == ["None", "4 together + 2 for travel"]
  expect tab.is_visible(
    "Missing it costs a quarter of their fondness: 15 with Ada and 15 with Dev."
  )

  tab.click("Go, for 6 evenings")
  expect tab.texts(css(".scene .eulogy h3")) == ["Your eulogy 48 laughs"]
  expect promised[0] == "Your eulogy: {tab.texts(css(".scene .eulogy .title"))[0]} +48"
  expect tab.texts(css(".scene .tellings li")) == promised[1..]
  expect tab.has_text(css(".farewell"), "You stand with Ada and Dev, and say goodbye to Hugo.")
  expect tab.count(css(".laugher, .new-joke, .scene input")) == 0
}

test "a funeral that no friend comes to can still be gone to" {
  tab = open_life(hugos_funeral(listed: []))
  expect tab.is_visible("You'd be going alone.")
  expect tab.is_visible("If you don't go, nobody will hold it against you.")
  tab.click("Go, for 6 evenings")
  expect tab.is_visible("34 evenings left") and tab.count(css(".tellings")) == 0
  expect tab.has_text(css(".farewell"), "You go by yourself")
}

test "the cost of missing a day is what it will be after your traditions, and is only paid once" {
  // Ada's one visit takes her from 80 to 83, and a second to 85.
  expect if_missed(adas_party(), adas_party().invitations[0]).ends_with(": 21 with Ada.")
  life = adas_birthday(traditions: [tradition_of(:visit, [:ada])], is_in_mourning: true)
  expect if_missed(life, life.invitations[each(0, 1)])
    .ends_with(": 20 with Ada. Nobody loses that twice in a year.")
}

test "an invitation says who would mind while a choice waits, and the figure once it's answered" {
  quinn = Friend(:quinn, 27, :larkfield, 8, 59)
  wedding = invitation_to(:wedding, quinn, [:quinn])
  yearly_visit = tradition_of(:visit, [:quinn])
  tab = open_life(staged(27, [quinn], traditions: [yearly_visit], invitations: [wedding]))
  expect tab.texts(css(".if-missed")) == ["Missing it costs Quinn a quarter of their fondness."]
  tab.click("Stay where you are")
  expect tab.texts(css(".if-missed"))
    == ["Missing it costs a quarter of their fondness: 16 with Quinn."]

  // The visit takes Quinn to 65, missing the wedding to 49, and the year's fading to 45.
  tab.click("End the year")
  expect saved_life(tab)?.friends[0].fondness == 45
}

test "while a choice waits, a funeral's invitation names all who would mind, or says nobody would" {
  ada = Friend(:ada, 67, :larkfield, 8, 60)
  hugo = late_hugo(67)
  life = staged(67, [ada, Friend(:dev, 67, :larkfield, 8, 60), hugo], invitations: [
    invitation_to(:funeral, hugo, [:ada, :dev]),
    invitation_to(:birthday, ada, [:ada]),
  ])
  expect if_missed(life, life.invitations[0])
    == "Missing it costs Ada and Dev a quarter of their fondness. Nobody loses that twice in a year."

  alone = staged(67, [hugo], invitations: [invitation_to(:funeral, hugo, [])])
  expect if_missed(alone, alone.invitations[0])
    == "If you don't go, nobody will hold it against you."
}

type Drawn { fondness: Fondness, town: Town, has_tradition: Bool }
type Evenings = Int where 0 <= it <= 12
type Year = Int where 0 <= it <= 4

// Ada's wedding and Hugo's funeral are open. Ada and Dev are too young to die.
fn two_days_at(age: Int, cast: [Drawn; 2], evenings_left: Int) -> Life {
  people = [Person.ada, Person.dev]
  friends = [0, 1].map(i => Friend(people[i], 30, cast[i].town, 8, cast[i].fondness))
  hugo = late_hugo(30)
  days = [invitation_to(:wedding, friends[0], [:ada]), invitation_to(:funeral, hugo, people)]
  staged(
    age,
    friends + [hugo],
    traditions: [0, 1]
      .filter(i => cast[i].has_tradition)
      .map(i => tradition_of(:visit, [people[i]])),
    evenings_left: evenings_left,
    invitations: days.map(day => Invitation { ..day, age }),
  )
}

// The figure in "14 with Ada", if there is one.
fn quoted_for(person: Person, words: Str) -> Int? {
  (before, some(_)) = words.cut_text(" with {person.first_name}") else return none
  (try before.cut_last(' ').1).to_int()
}

test "an invitation's quoted loss is what ending the year costs, however a choice is answered" (
  year: Year,
  cast: [Drawn; 2],
  evenings_left: Evenings,
  is_yes: Bool,
) {
  life = two_days_at([27, 32, 35, 43, 67][year], cast, evenings_left)
  var answered = copy life
  if life.crossroads() is some(choice) { answered.choose(choice, is_yes) }

  var visited = copy answered, ended = copy answered
  for gathering in answered.pencilled_in() { _ = visited.gather(gathering.plan) }
  ended.turn_year()
  for (day, friend) in [(0, 0), (1, 0), (1, 1)] {
    (person, invitation) = (life.friends[friend].person, life.invitations[day])
    loss = quoted_for(person, if_missed(answered, invitation)) else panic("there's no figure")
    left = visited.friends[friend].fondness - loss
    expect ended.friends[friend].fondness == left - left / 12
    if quoted_for(person, if_missed(life, invitation)) is some(early) { expect early == loss }
  }
}

test "a double press on one invitation doesn't go to the next, which takes its place" {
  set_time_limit(120s)
  tab = open_life(adas_birthday(is_in_mourning: true))
  is_finger = each(false, true)
  tab.resize(if is_finger { 390 } else { 1400 }, 2000)
  wait(1s)
  spot = tab.bounding_box(css(".invitation:first-child button"))
  (x, y) = (spot.x + 20.0, spot.y + spot.height / 2.0)
  gap = each(100ms, 450ms)
  for _ in 0..2 {
    if is_finger {
      tab.finger_down(css("html"), x, y)
      tab.finger_up()
    } else {
      tab.point_at(css("html"), x, y)
      tab.pointer_down()
      tab.pointer_up()
    }

    wait(gap)
  }

  expect saved_life(tab)?.calendar.this_year.size == 1
  expect tab.texts(css(".invitation h2, .scene h2")) == ["Hugo's funeral", "Ada's 50th birthday"]
}

test "an invitation arrives in full view, on any screen, however far down you were" {
  set_time_limit(120s)
  tab = open_life(staged(49, [Friend(:ada, 49, :larkfield, 8, 80)]))
  tab.resize(each(320, 390, 900, 1400), 640)
  tab.scroll_by(css(".year"), 0.0, each(0.0, 5000.0))
  wait(1s)
  tab.click("End the year")
  wait(2s)
  (card, year) = (tab.bounding_box(css(".invitation")), tab.bounding_box(css(".year")))
  expect year.y + year.height <= card.y and card.y + card.height <= 640.0
  expect card.width == year.width and not tab.overflows_horizontally(css("html"))
}

test "on a phone, a choice that comes with an invitation is shown first, and then the invitation" {
  tab = open_life(staged(42, [Friend(:ada, 49, :larkfield, 8, 80)]))
  tab.resize(390, 640)
  for (button, shown) in [("End the year", ".decision"), ("Keep your evenings", ".invitation")] {
    tab.click(button)
    wait(2s)
    (box, year) = (tab.bounding_box(css(shown)), tab.bounding_box(css(".year")))
    expect year.y + year.height <= box.y and box.y + box.height <= 640.0
  }
}

const birthday_warning =
  "You'd miss Ada's 50th birthday. After this, there wouldn't be the evenings."

test "a trip that would use up the host's time brings a warning, and can be taken anyway" {
  tab = open_life(adas_birthday())
  tab.click("Invite Ada")
  expect tab.count(css(".clash")) == 0
  tab.click("Trip")
  expect tab.texts(css(".planner .clash")) == [birthday_warning]

  tab.click("Spend 7 evenings")
  expect tab.is_disabled("Go, for 4 evenings")
  expect tab.texts(css(".obstacle")) == ["Ada has run out of time this year."]
  tab.click("Invite Dev")
  expect tab.count(css(".clash")) == 0
}

test "a visit brings a warning just when it's what leaves you too few evenings for an invitation" {
  (left, is_warned) = each((7, false), (6, true), (4, true), (3, false))
  tab = open_life(adas_birthday(evenings_left: left))
  tab.click("Invite Dev")
  expect tab.is_visible(birthday_warning) == is_warned
}

test "an invitation warns you when going would leave too few evenings for another" {
  tab = open_life(adas_birthday(evenings_left: 7, is_in_mourning: true))
  expect tab.texts(css(".invitation .clash"))
    == [birthday_warning.replace("Ada's 50th birthday", "Hugo's funeral"), birthday_warning]
}

test "open invitations are mentioned beside End the year, which still works" {
  life = adas_birthday(evenings_left: 8, is_in_mourning: true)
  tab = open_life(life)
  expect tab.texts(css(".turn + .reminder"))
    == ["Still open: Ada's 50th birthday and Hugo's funeral"]
  expect tab.count(css(".clash")) == 0
  tab.click(css(".invitation:first-child button"))
  expect tab.texts(css(".reminder")) == ["Still open: Hugo's funeral"]
  wait(1s)
  tab.click("End the year")
  expect tab.texts(css(".age")) == ["Age 51"] and tab.count(css(".reminder, .invitation")) == 0
}
