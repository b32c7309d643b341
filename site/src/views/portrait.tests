import json
import random
import test_tabs { BrowserTab, css, open_tab, wait }
import ../helpers { crease_numbered, lit_creases, open_life, saved_life }
import ../rules/player { lived_until }
import ../staging { creased_by, staged, two_circles_at }

with test_tabs

test "ending the last year unveils the portrait, with a life's figures" {
  tab = open_life(two_circles_at(89))
  tab.click("End the year")
  expect tab.texts(css("h1")) == ["Sam, at ninety"]

  // Sixty-nine years left 37 evenings each, and the last left all 40.
  expect tab.texts(css(".tally dd")) == ["210", "2", "4", "2,593"]
  expect tab.has_text(css(".epitaph"), "than Otto and Kofi.")
}

test "a life that was begun with a name of only spaces ends with the plaque You, at ninety" {
  tab = open_tab("/")
  tab.type("Your name, for the portrait", "   ")
  tab.click("Begin at twenty")

  // The save keeps its name, and skips to the last year.
  begun = saved_life(tab) else panic("nothing was saved")
  saved = tab.stored(:local, "laugh-lines") else panic("nothing was saved")
  tab.store(:local, "laugh-lines", saved.replace(json.encode(begun), json.encode(staged(89, []))))
  tab.click("End the year")
  expect tab.texts(css(".plaque")) == ["You, at ninety"]
}

test "a circle opens to show its creases and jokes, and closes again" {
  tab = open_life(two_circles_at(90))
  tab.click(css(".account li:first-child button"))
  expect tab.texts(css(".marks"))
    == ["Smile lines at 22 · Crinkles under the eyes at 26 · Crow's feet at 29"]
  expect tab.texts(css(".memory small"))
    == ["Began at 21, and retold 9 times, for 150 laughs in all."]
  expect tab.count(css(".lit")) == 3
  tab.click(css(".account li:first-child button"))
  expect tab.count(css(".memory")) == 0
}

test "touching a crease names its circle, and opens it" {
  tab = open_life(two_circles_at(90))
  tab.click(crease_numbered(1))
  expect tab.texts(css(".caption")) == ["Crow's feet, from Jun, since you were 24."]
  expect tab.texts(css(".open button")) == ["Jun 60 laughs · 1 crease"]
}

test "a life spent alone can be drifted through, and leaves a smooth face" {
  tab = open_life(Life(1))
  while tab.count(css(".portrait")) == 0 {
    tab.click(
      if tab.count(css(".decision")) == 1 { css(".decision button:last-child") } else { "Drift on" }
    )
    wait(1s)
  }

  expect tab.texts(css(".tally dd")) == ["0", "0", "0", "2,800"]
  expect tab.count(css(".crease")) == 0 and tab.has_text(css(".epitaph"), "Not a line on it.")
}

test "the portrait can be saved as a file" {
  tab = open_life(two_circles_at(90))
  tab.click("Save the portrait")
  expect tab.downloads().map(file => file.name) == ["laugh-lines.svg"]
}

test "a crease that was pressed stays named after the finger has gone, until a circle is chosen" {
  tab = open_life(two_circles_at(90))
  tab.tap(crease_numbered(1))
  expect tab.texts(css(".caption")) == ["Crow's feet, from Jun, since you were 24."]
  tab.tap(css(".account li:first-child button"))
  expect tab.count(css(".lit")) == 3
}

test "coloring every circle gives each crease its circle's color" {
  tab = open_life(two_circles_at(90))
  expect tab.count(css(".colored")) == 0
  tab.click("Color every circle")
  inks = List.filled_by(4, i => tab.attribute(crease_numbered(i, part: " .ink"), "style"))
  expect tab.count(css(".colored")) == 4
  expect inks[0] == inks[2] and inks[0] == inks[3] and inks[0] != inks[1]
}

test "every crease of a whole life can be touched, and names the circle that drew it" {
  set_time_limit(120s)
  life = lived_until(90, 2)
  tab = open_life(life)
  expect tab.count(css(".crease")) == life.creases.size
  for i, crease in life.creases {
    tab.click(crease_numbered(i))
    expect tab.has_text(
      css(".caption"),
      ", from {names(crease.circle)}, since you were {crease.age}.",
    )
    expect tab.texts(css(".open .words"))[0].starts_with("{names(crease.circle)} ")
  }
}

test "the epitaph goes by creases, even if another friend laughed more" {
  tab = open_life(lived_until(90, 21))
  expect tab.texts(css(".account .words"))[..2]
    == ["Quinn 1,875 laughs · 4 creases", "Otto 1,594 laughs · 6 creases"]
  expect tab.has_text(css(".epitaph"), "more of the damage than Otto.")
}

// Sami alone has the first four creases. Then Quinn has three, Quinn and Dev three, and Dev the
// rest.
fn open_trio(devs_own: Int = 2, departed: [Person] = []) -> BrowserTab {
  circles: List<(List<Person>, Int, Int)> = [
    ([:sami], 900, 4),
    ([:quinn], 500, 3),
    ([:quinn, :dev], 400, 3),
    ([:dev], 300, devs_own),
  ]
  open_life(creased_by(circles, met: [:sami, :quinn, :dev], departed: departed))
}

test "the epitaph names the friend with the most creases, living or dead, and all of them in a tie" {
  (devs_own, named) = each((2, "Quinn"), (3, "Quinn and Dev"))
  tab = open_trio(devs_own: devs_own, departed: if each(false, true) { [:quinn] } else { [] })
  expect tab.texts(css(".epitaph"))
    == ["You earned every line of it, and nobody did more of the damage than {named}."]
}

type Few = Int where 0 <= it <= 3

test "on any face, the epitaph names just those to whom Pick a friend gives the most creases" (
  creases: [Few; 7],
  order: u8,
) {
  set_time_limit(120s)
  var met = [Person.ada, :dev, :wen]
  var rng = random.new(order)
  rng.shuffle(edit met)

  // Each of the seven circles that three friends can make has a joke.
  circles = List.filled_by(7, i => {
    ([0, 1, 2].filter(bit => ((i + 1) >> bit) & 1 == 1).map(bit => met[bit]), 100, Int(creases[i]))
  })

  tab = open_life(creased_by(circles, met: met))
  var counts = Map<Person, Int>()
  for person in met {
    tab.type("Pick a friend", person.first_name)
    counts[person] = tab.texts(css(".caption"))[0].words().list()[4].to_int() else panic("no count")
  }

  most = counts.values().max() else panic("there are three")
  named = names(met.filter(person => counts.get(person) == most))
  expect tab.has_text(
    css(".epitaph"),
    if most == 0 { "Not a line on it." } else { "than {named}." },
  )
}

// Sami's creases are the first three and the last five.
fn open_with_sami() -> BrowserTab {
  open_life(creased_by([
    ([:sami], 1303, 3),
    ([:mateo], 500, 2),
    ([:sami, :mateo], 2087, 5),
    ([:sami, :dev], 40, 0),
  ]))
}

test "picking a friend lights all their circles' creases, and adds up their laughs" {
  tab = open_with_sami()
  expect tab.texts(css(".wall option")) == ["Pick a friend", "Dev", "Mateo", "Sami"]
  if each(false, true) {
    for _ in 0..3 { tab.press_in("Pick a friend", "down") }
  } else {
    tab.type("Pick a friend", "Sami")
  }

  expect lit_creases(tab) == [0, 1, 2, 5, 6, 7, 8, 9]
  expect tab.texts(css(".caption")) == ["Sami: 3,430 laughs and 8 creases, in 3 circles."]

  tab.type("Pick a friend", "Dev")
  expect lit_creases(tab) == []
  expect tab.texts(css(".caption")) == ["Dev: 40 laughs and 0 creases, in 1 circle."]
  tab.type("Pick a friend", "Pick a friend")
  expect tab.texts(css(".caption")) == ["Touch a crease to see whose it is."]
}

test "a friend takes the light from a circle or a crease, and gives it back" {
  tab = open_with_sami()
  mateo_alone = each(css(".account li:nth-child(3) button"), crease_numbered(3))
  tab.click(mateo_alone)
  tab.type("Pick a friend", "Sami")
  expect lit_creases(tab) == [0, 1, 2, 5, 6, 7, 8, 9] and tab.count(css(".open")) == 0
  tab.click(mateo_alone)
  expect lit_creases(tab) == [3, 4] and tab.value("Pick a friend") == ""
}

fn colored_and_lit(tab: BrowserTab) -> (Int, Int) {
  (tab.count(css(".colored")), tab.count(css(".lit")))
}

test "coloring every circle works after a crease is touched, and after a friend is picked" {
  tab = open_trio()
  tab.click(crease_numbered(0))
  tab.click("Color every circle")
  expect colored_and_lit(tab) == (12, 4) and lit_creases(tab) == [0, 1, 2, 3]
  expect tab.texts(css(".open .words")) == ["Sami 900 laughs · 4 creases"]

  tab.type("Pick a friend", "Dev")
  expect colored_and_lit(tab) == (12, 5) and lit_creases(tab) == [7, 8, 9, 10, 11]
  tab.click("Color every circle")
  expect colored_and_lit(tab) == (5, 5) and lit_creases(tab) == [7, 8, 9, 10, 11]
}

test "coloring every circle still colors them all when the picked friend drew no crease" {
  tab = open_life(creased_by([([:sami], 900, 12), ([:dev], 5, 0)]))
  tab.click("Color every circle")
  tab.type("Pick a friend", "Dev")
  expect colored_and_lit(tab) == (12, 0)
}

type Mark = Int where 0 <= it <= 11
type Row = Int where 0 <= it <= 3
type Pick = nobody | sami | quinn | dev
type Step = switch | touch(Mark) | point(Mark) | open(Row) | hover(Row) | pick(Pick)
type Steps = List<Step> where it.size <= 8

fn take_step(tab: BrowserTab, step: Step) {
  match step {
    :switch => tab.click("Color every circle")
    :touch(i) => tab.click(crease_numbered(i))
    :point(i) => tab.hover(crease_numbered(i))
    :open(i) => tab.click(css(".account li:nth-child({i + 1}) button"))
    :hover(i) => tab.hover(css(".account li:nth-child({i + 1}) button"))
    :pick(who) =>
      tab.type("Pick a friend", Person.from_name(who.name)?.first_name else "Pick a friend")
  }
}

test "Color every circle colors all creases after any steps, and lit ones are strongest" (
  before: Steps,
  after: Steps,
) {
  set_time_limit(120s)
  tab = open_trio()
  for step in before + [Step.switch] + after {
    take_step(tab, step)
    (colored, lit) = colored_and_lit(tab)
    is_on = tab.is_checked("Color every circle")
    expect colored == if is_on { 12 } else { lit }
    expect tab.count(css(`.lit.colored .ink[opacity="1"]`)) == lit
    expect tab.count(css(`.ink[opacity="1"]`)) == if is_on and lit == 0 { 12 } else { lit }
  }
}

test "a paler crease still has its own circle's color" {
  tab = open_trio()
  inks = List.filled_by(12, i => crease_numbered(i, part: " .ink"))
  tab.click("Color every circle")
  colors = inks.map(ink => tab.attribute(ink, "style"))
  expect Set.of(colors).size == 4
  tab.type("Pick a friend", "Dev")
  expect inks.map(ink => tab.attribute(ink, "style")) == colors
}
