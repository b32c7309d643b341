// Ways to open the page in the middle of a life.
import json
import test_tabs { BrowserTab, open_blank_tab }
import ./art/looks { Look }
import ./game { Game }
import ./rules/life { Life }
import ./rules/player { lived_until }

pub fn open_life(life: Life) -> BrowserTab {
  tab = open_blank_tab()
  game = Game { name: "Sam", look: Look {}, life }
  tab.store(:local, "laugh-lines", "\{\"game\": {json.encode(game)}}")
  tab.visit("/")
  tab
}

pub fn open_at(age: Int, seed: u32) -> BrowserTab { open_life(lived_until(age, seed)) }
