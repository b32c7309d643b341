// Ways to open the page in the middle of a life, and to find things on it.
import json { Json }
import test_tabs { BrowserTab, css, open_blank_tab, wait }
import ./art/looks { Look }
import ./game { Game }
import ./rules/life { Life }
import ./rules/player { lived_until }

// Saves a life as another tab would. A tab that's frozen, or behind the Back button, doesn't hear.
pub fn save_elsewhere(tab: BrowserTab, life: Life, is_heard: Bool = true) {
  game = Game { name: "Sam", look: Look {}, life }
  tab.store(:local, "laugh-lines", "\{\"game\": {json.encode(game)}}", is_heard: is_heard)
}

data Saved is Json { game: Game? = none }

pub fn saved_life(tab: BrowserTab) -> Life? {
  json.decode<Saved>(try tab.stored(:local, "laugh-lines")).game?.life
}

pub fn open_life(life: Life) -> BrowserTab {
  tab = open_blank_tab()
  save_elsewhere(tab, life)
  tab.visit("/")
  tab
}

pub fn open_on_phone(life: Life, width: Int, height: Int) -> BrowserTab {
  tab = open_blank_tab()
  tab.add_touch_screen()
  tab.resize(width, height)
  save_elsewhere(tab, life)
  tab.visit("/")
  wait(3s)
  tab
}

pub fn open_at(age: Int, seed: u32) -> BrowserTab { open_life(lived_until(age, seed)) }

// Creases are numbered from 0, in the order that they came. `part` narrows the selector, as " .ink"
// does.
pub fn crease_numbered(number: Int, part: Str = "") -> Text {
  css("[data-crease='{number}']{part}")
}

pub fn lit_creases(tab: BrowserTab) -> List<Int> {
  List
    .filled_by(tab.count(css(".crease")), i => i)
    .filter(i => tab.count(crease_numbered(i, part: ".lit")) == 1)
}
