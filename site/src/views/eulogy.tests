// What the page says of a eulogy.
import json
import test_tabs { BrowserTab, css, open_blank_tab }
import ../days { adas_wedding, hugos_funeral, mourning, old_joke, three_jokes }
import ../helpers { open_life, save_elsewhere }
import ../rules/life { Life }
import ../stories { story_of }

with test_tabs

fn title(life: Life, position: Int) -> Text { story_of(life, position).title }

test "the invitation names the eulogy and its pay, and counts it in the total" {
  life = mourning(three_jokes())
  tab = open_life(life)
  expect tab.texts(css(".invitation .tellings h3")) == ["Sure to come up 60 laughs"]
  expect tab.texts(css(".invitation .tellings li"))
    == ["Your eulogy: {title(life, 0)} +48", "{title(life, 1)} +8", "{title(life, 2)} +4"]
  expect tab.count(css(".no-eulogy")) == 0
}

test "the eulogy that an invitation names follows who would come now" {
  life =
    mourning([old_joke([:hugo, :dev], :visit, 40, 300), old_joke([:hugo, :ada], :visit, 60, 9)])
  tab = open_life(life)
  expect tab.texts(css(".invitation .eulogy")) == ["Your eulogy: {title(life, 0)} +16"]

  // Dev has one evening left after these.
  for _ in 0..5 {
    tab.click("Invite Dev")
    tab.click("Spend 3 evenings")
  }

  expect tab.texts(css(".invitation .eulogy")) == ["Your eulogy: {title(life, 1)} +4"]
}

// Hugo's best joke is his newest, and six others pay more than it does.
fn many_jokes() -> Life {
  mourning(
    List.filled(6, old_joke([:hugo, :ada], :trip, 25, 100))
      + [old_joke([:hugo, :dev], :visit, 70, 101)]
  )
}

test "a eulogy that pays least is still named, and isn't counted among the rest" {
  life = many_jokes()
  tab = open_life(life)
  expect tab.texts(css(".invitation .tellings h3")) == ["Sure to come up 148 laughs"]
  rows = tab.texts(css(".invitation .tellings li"))
  expect rows.size == 6 and rows[0] == "Your eulogy: {title(life, 6)} +4"
  expect rows[5] == "and 2 more +48"

  tab.click("Go, for 4 evenings")
  expect tab.texts(css(".scene h3")) == ["Your eulogy 4 laughs", "Told again 144 laughs"]
  expect tab.texts(css(".scene .tellings li")) == rows[1..]
}

test "a funeral's invitation says why it would have no eulogy" {
  tab = open_life(each(mourning([old_joke([:hugo], :visit, 20, 900)]), hugos_funeral(listed: [])))
  expect tab.count(css(".eulogy")) == 0
  expect tab.texts(css(".no-eulogy"))
    == ["There'd be no eulogy. It takes a friend there who knows one of Hugo's jokes."]
  tab.click(css(".invitation button"))
  expect tab.count(css(".scene")) == 1 and not tab.screen().contains("eulogy")
}

test "neither a wedding's invitation nor the planner mentions a eulogy" {
  tab = open_life(adas_wedding())
  tab.click("Invite Dev")
  expect not tab.screen().contains("eulogy")
}

test "a funeral's scene tells the eulogy's whole story above the other jokes, and nobody laughs" {
  life = mourning(three_jokes())
  tab = open_life(life)
  tab.click("Go, for 4 evenings")
  story = story_of(life, 0)
  expect tab.texts(css(".scene > :not(svg, footer)")) == [
    "Hugo's funeral",
    "You stand with Ada and Dev, and say goodbye to Hugo. Then it's your turn to speak.",
    "Your eulogy 48 laughs {story.title} {story.text}",
    "Told again 12 laughs {title(life, 1)} +8 {title(life, 2)} +4",
    "60 laughs in all",
  ]

  expect tab.count(css(".laugher")) == 0 and tab.is_visible("36 evenings left")
  expect tab.texts(css(".mirror h2")) == ["2,260 laughs"]
}

test "a eulogy can be the only joke in its scene" {
  tab = open_life(mourning([old_joke([:hugo, :ada, :esme, :kofi], :visit, 30, 500)]))
  tab.click("Go, for 4 evenings")
  expect tab.texts(css(".scene h3, .scene .total")) == ["Your eulogy 20 laughs"]
}

// What the diary says of the year in which you were 78.
fn diary_at_78(tab: BrowserTab) -> Text {
  position = tab.texts(css(".diary dt")).find("78") else panic("that year has a death")
  tab.texts(css(".diary dd"))[position]
}

test "the diary keeps a eulogy's title beside its funeral, in later years and after a reload" {
  life = mourning(three_jokes())
  tab = open_life(life)
  tab.click("Go, for 4 evenings")
  tab.click("Diary")
  kept = "Hugo has died. You went to Hugo's funeral. Your eulogy: {title(life, 0)}."
  expect diary_at_78(tab) == "{kept} Hugo's funeral 4 evenings · 60 laughs"

  for _ in 0..2 { tab.press_in("End the year", "enter") }
  tab.reload()
  tab.click("Diary")
  expect tab.texts(css(".age")) == ["Age 80"] and diary_at_78(tab) == "{kept} 60 laughs"
}

test "two funerals in a year each have their own eulogy in the diary" {
  jokes = [old_joke([:esme, :ada], :visit, 30, 5), old_joke([:hugo, :dev], :visit, 40, 5)]
  life = mourning(jokes, dead: [:hugo, :esme])
  tab = open_life(life)
  for _ in 0..2 { tab.press_in(css(".invitation:first-child button"), "enter") }
  tab.click("Diary")
  expect diary_at_78(tab).contains("Hugo's funeral. Your eulogy: {title(life, 1)}.")
  expect diary_at_78(tab).contains("Esme's funeral. Your eulogy: {title(life, 0)}.")
}

test "the diary names no eulogy for a funeral that you missed" {
  tab = open_life(mourning(three_jokes()))
  tab.click("End the year")
  tab.click("Diary")
  expect diary_at_78(tab) == "Hugo has died. You missed Hugo's funeral."
}

// A save in the format that has no eulogies. You've been to Hugo's funeral, but not to Esme's.
const before_eulogies: Str = embed "../rules/before_eulogies.json"

test "a funeral that was saved as attended with no eulogy shows none, and an open one gets one" {
  tab = open_blank_tab()
  save_elsewhere(tab, Life(1))
  saved = tab.stored(:local, "laugh-lines") else panic("nothing was saved")
  tab.store(:local, "laugh-lines", saved.replace(json.encode(Life(1)), before_eulogies))
  tab.visit("/")
  expect tab.texts(css(".invitation .tellings li"))
    == ["Your eulogy: The good chair +16", "The echo +1"]
  tab.click("Go, for 4 evenings")
  expect tab.texts(css(".scene h3")) == ["Your eulogy 16 laughs", "Told again 1 laugh"]

  tab.click("Diary")
  expect tab.texts(css(".diary button"))
    == ["Hugo's funeral 6 evenings · 28 laughs", "Esme's funeral 4 evenings · 17 laughs"]
  expect diary_at_78(tab).contains(
    "You went to Hugo's funeral. You went to Esme's funeral. Your eulogy: The good chair."
  )

  tab.click(css(".diary li:first-child button"))
  expect tab.texts(css(".scene > :not(svg, footer)")) == [
    "Hugo's funeral",
    "You stand with Ada and Dev, and say goodbye to Hugo. On the slow walk back, somebody says, “Do you remember…”",
    "Told again 28 laughs The echo +24 The good chair +4",
  ]
}
