// Ways to open the page in the middle of a life.
import json { Json }
import test_tabs { BrowserTab, open_blank_tab, wait }
import ./art/looks { Look }
import ./game { Game }
import ./rules/bill { You }
import ./rules/calendar { Gathering, PastYear }
import ./rules/creases { Crease }
import ./rules/friend { Friend }
import ./rules/invitations { Invitation }
import ./rules/jokes { Joke }
import ./rules/life { Entry, Life }
import ./rules/people { Person }
import ./rules/plan { Plan }
import ./rules/player { lived_until }
import ./rules/traditions { Tradition }

// Saves a life as another tab would. A tab that's frozen, or behind the Back button, doesn't hear.
pub fn save_elsewhere(tab: BrowserTab, life: Life, is_heard: Bool = true) {
  game = Game { name: "Sam", look: Look {}, life }
  tab.store(:local, "laugh-lines", "\{\"game\": {json.encode(game)}}", is_heard: is_heard)
}

data Saved is Json { game: Game? = none }

pub fn saved_life(tab: BrowserTab) -> Life? {
  json.decode<Saved>(try tab.stored(:local, "laugh-lines")).game?.life
}

pub fn open_life(life: Life) -> BrowserTab {
  tab = open_blank_tab()
  save_elsewhere(tab, life)
  tab.visit("/")
  tab
}

pub fn open_on_phone(life: Life, width: Int, height: Int) -> BrowserTab {
  tab = open_blank_tab()
  tab.add_touch_screen()
  tab.resize(width, height)
  save_elsewhere(tab, life)
  tab.visit("/")
  wait(3s)
  tab
}

pub fn open_at(age: Int, seed: u32) -> BrowserTab { open_life(lived_until(age, seed)) }

// A life of two jokes, with no luck in it, so that a test can work out every figure. Otto and
// Kofi's joke has paid 150 laughs and drawn three creases. Jun's has paid 60, and drawn one.
pub fn two_circles_at(age: Int, departed: [Person] = []) -> Life {
  var friends = copy Life(1).friends
  for edit friend in friends {
    if departed.has(friend.person) { friend.pass_away() }
  }

  saved = json.fill(
    `{"seed": 1, "friends": ?, "calendar": {"past": ?}, "book": {"jokes": ?}, "creases": ?}`,
    friends,
    List.filled_by(age - 20, year => {
      PastYear { gatherings: 1, evenings: 3, laughs: if year < 10 { 21 } else { 0 } }
    }),
    [
      Joke {
        circle: [:jun],
        occasion: :visit,
        born: 20,
        last_told: 29,
        retellings: 30,
        laughs: 60,
      },
      Joke {
        circle: [:otto, :kofi],
        occasion: :trip,
        born: 21,
        last_told: 28,
        retellings: 9,
        laughs: 150,
      },
    ],
    [
      Crease { circle: [:otto, :kofi], age: 22 },
      Crease { circle: [:jun], age: 24 },
      Crease { circle: [:otto, :kofi], age: 26 },
      Crease { circle: [:otto, :kofi], age: 29 },
    ],
  )
  json.decode<Life>(saved) catch e { panic("{e}") }
}

// A life that has ended with Otto's one joke, and all forty creases at their deepest. Each came at
// an age of its own, from 21 on, so their captions can be told apart.
pub fn fully_creased() -> Life {
  saved = json.fill(
    `{"seed": 1, "friends": ?, "calendar": {"past": ?}, "book": {"jokes": ?}, "creases": ?}`,
    Life(1).friends,
    List.filled(70, PastYear { gatherings: 1, evenings: 3, laughs: 1000 }),
    [Joke { circle: [:otto], occasion: :visit, born: 20, last_told: 89, laughs: 70_000 }],
    List.filled_by(40, i => Crease { circle: [:otto], age: 21 + i }),
  )
  json.decode<Life>(saved) catch e { panic("{e}") }
}

// A life that has ended, or reached this age, with one joke for each of these circles, and that
// many laughs and creases. The creases came one a year, from 21 on.
pub fn ended_with(
  circles: [(List<Person>, Int, Int)],
  age: Int = 90,
  met: [Person] = Person.all,
  departed: [Person] = [],
) -> Life {
  var friends = met.map(person => Friend(person, age, :larkfield, 8, 50))
  for edit friend in friends {
    if departed.has(friend.person) { friend.pass_away() }
  }

  owners = circles.flat_map(((people, _, creases)) => List.filled(creases, people))
  saved = json.fill(
    `{"seed": 1, "friends": ?, "calendar": {"past": ?}, "book": {"jokes": ?}, "creases": ?}`,
    friends,
    List.filled_by(age - 20, year => {
      PastYear { gatherings: 1, evenings: 3, laughs: circles.get(year)?.1 else 0 }
    }),
    circles.map(((circle, laughs, _)) => {
      Joke { circle, occasion: :visit, born: 20, last_told: 89, laughs }
    }),
    List.filled_by(owners.size, i => Crease { circle: owners[i], age: 21 + i }),
  )
  json.decode<Life>(saved) catch e { panic("{e}") }
}

// A life with no past, in which a test chooses the friends, and anything else that it's about.
pub fn staged(
  age: Int,
  friends: [Friend],
  traditions: [Tradition] = [],
  evenings_left: Int = 40,
  chronicle: [Entry] = [],
  jokes: [Joke] = [],
  invitations: [Invitation] = [],
  you: You = You {},
  seed: u32 = 1,
) -> Life {
  alone = Gathering { plan: Plan { occasion: :visit, invited: [] }, guests: [], evenings: 1 }
  saved = json.fill(
    `{"seed": ?, "friends": ?, "calendar": {"past": ?, "this_year": ?}, "traditions": ?, "chronicle": ?, "book": {"jokes": ?}, "invitations": ?, "you": ?}`,
    seed,
    friends.list(),
    List.filled_by(age - 20, year => {
      PastYear { gatherings: 0, evenings: 0, laughs: jokes.get(year)?.laughs else 0 }
    }),
    List.filled(40 - evenings_left, alone),
    traditions.list(),
    chronicle.list(),
    jokes.list(),
    invitations.list(),
    you,
  )
  json.decode<Life>(saved) catch e { panic("{e}") }
}

// A life with just these creases, and a joke for each, in which friends died at these ages of
// yours.
pub fn bereaved(age: Int, creases: [Crease], deaths: [(Person, Int)]) -> Life {
  var friends = [Person.hugo, Person.ada].map(person => Friend(person, age, :larkfield, 8, 50))
  passed = deaths.filter(death => death.1 <= age)
  for edit friend in friends {
    if passed.any(death => death.0 == friend.person) { friend.pass_away() }
  }

  saved = json.fill(
    `{"seed": 1, "friends": ?, "calendar": {"past": ?}, "book": {"jokes": ?}, "creases": ?, "chronicle": ?}`,
    friends,
    List.filled_by(age - 20, year => {
      PastYear {
        gatherings: 1,
        evenings: 3,
        laughs: if year == 0 { 100 * creases.size } else { 0 },
      }
    }),
    creases.map(crease => Joke {
      circle: crease.circle,
      occasion: :visit,
      born: 20,
      last_told: 20,
      laughs: 100,
    }),
    creases.list(),
    passed.map(death => Entry { age: death.1, news: :dies(death.0) }),
  )
  json.decode<Life>(saved) catch e { panic("{e}") }
}
