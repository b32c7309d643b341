// What the page says of a eulogy.
import test_tabs { css }
import ../days { adas_wedding, hugos_funeral, mourning, old_joke, three_jokes }
import ../helpers { open_life }
import ../rules/life { Life }
import ../stories { story_of }

with test_tabs

fn title(life: Life, position: Int) -> Text { story_of(life, position).title }

test "the invitation names the eulogy and its pay, and counts it in the total" {
  life = mourning(three_jokes())
  tab = open_life(life)
  expect tab.texts(css(".invitation .tellings h3")) == ["Sure to come up 60 laughs"]
  expect tab.texts(css(".invitation .tellings li"))
    == ["Your eulogy: {title(life, 0)} +48", "{title(life, 1)} +8", "{title(life, 2)} +4"]
  expect tab.count(css(".no-eulogy")) == 0
}

test "it follows who would come now" {
  life =
    mourning([old_joke([:hugo, :dev], :visit, 40, 300), old_joke([:hugo, :ada], :visit, 60, 9)])
  tab = open_life(life)
  expect tab.texts(css(".invitation .eulogy")) == ["Your eulogy: {title(life, 0)} +16"]

  // Dev has one evening left after these.
  for _ in 0..5 {
    tab.click("Invite Dev")
    tab.click("Spend 3 evenings")
  }

  expect tab.texts(css(".invitation .eulogy")) == ["Your eulogy: {title(life, 1)} +4"]
}

// Hugo's best joke is his newest, and six others pay more than it does.
fn many_jokes() -> Life {
  mourning(
    List.filled(6, old_joke([:hugo, :ada], :trip, 25, 100))
      + [old_joke([:hugo, :dev], :visit, 70, 101)]
  )
}

test "a eulogy that pays least is still named, and isn't counted among the rest" {
  life = many_jokes()
  tab = open_life(life)
  expect tab.texts(css(".invitation .tellings h3")) == ["Sure to come up 148 laughs"]
  rows = tab.texts(css(".invitation .tellings li"))
  expect rows.size == 6 and rows[0] == "Your eulogy: {title(life, 6)} +4"
  expect rows[5] == "and 2 more +48"
}

test "a funeral's invitation says why it would have no eulogy" {
  tab = open_life(each(mourning([old_joke([:hugo], :visit, 20, 900)]), hugos_funeral(listed: [])))
  expect tab.count(css(".eulogy")) == 0
  expect tab.texts(css(".no-eulogy"))
    == ["There'd be no eulogy. It takes a friend there who knows one of Hugo's jokes."]
}

test "neither a wedding nor a visit says anything of one" {
  tab = open_life(adas_wedding())
  tab.click("Invite Dev")
  expect not tab.screen().contains("eulogy")
}
