// Lives that are made up rather than played, so that a test can work out every figure.
import json
import ./rules/bill { You }
import ./rules/calendar { Gathering, PastYear }
import ./rules/creases { Crease }
import ./rules/friend { Fondness, Friend }
import ./rules/invitations { Invitation }
import ./rules/jokes { Joke }
import ./rules/life { Entry, Life }
import ./rules/people { Person }
import ./rules/plan { Occasion, Plan }
import ./rules/towns { Town }
import ./rules/traditions { Tradition }

// A life at this age, with these friends and whatever else a test is about. Those of the friends
// who are `departed` have died, which is only news if the chronicle says so.
//
// Only the game's own moves can build a Life, so this writes a save and reads it.
pub fn staged(
  age: Int,
  friends: [Friend],
  departed: [Person] = [],
  traditions: [Tradition] = [],
  evenings_left: Int = 40,
  chronicle: [Entry] = [],
  jokes: [Joke] = [],
  creases: [Crease] = [],
  invitations: [Invitation] = [],
  you: You = You {},
  seed: u32 = 1,
) -> Life {
  var cast = friends.list()
  for edit friend in cast {
    if departed.has(friend.person) { friend.pass_away() }
  }

  saved = json.fill(
    """
      \{
        "seed": ?, "you": ?, "friends": ?, "calendar": \{"past": ?, "this_year": ?},
        "book": \{"jokes": ?}, "creases": ?, "traditions": ?, "invitations": ?, "chronicle": ?
      }
      """,
    seed,
    you,
    cast,
    years_before(age, jokes),
    spent_alone(40 - evenings_left),
    jokes.list(),
    creases.list(),
    traditions.list(),
    invitations.list(),
    chronicle.list(),
  )
  json.decode<Life>(saved) catch e { panic("{e}") }
}

// Each year had one gathering, of three evenings. A save is refused unless its years had just the
// laughs that are in its book, so the first year has them all.
fn years_before(age: Int, jokes: [Joke]) -> List<PastYear> {
  laughs = jokes.sum(joke => joke.laughs)
  List.filled_by(age - 20, year => {
    PastYear { gatherings: 1, evenings: 3, laughs: if year == 0 { laughs } else { 0 } }
  })
}

// Gatherings that use up this many of your evenings, and none of a friend's.
fn spent_alone(evenings: Int) -> List<Gathering> {
  nobody = Plan { occasion: :visit, invited: [] }
  List.filled(evenings, Gathering { plan: nobody, guests: [], evenings: 1 })
}

// Hugo, who has died at this age. A funeral's invitation needs him before its life is staged.
pub fn late_hugo(age: Int, town: Town = :larkfield) -> Friend {
  var hugo = Friend(:hugo, age, town, 8, 80)
  hugo.pass_away()
  hugo
}

// Unless a test says when it was last kept, it's long overdue.
pub fn tradition_of(occasion: Occasion, invited: List<Person>, last_kept: Int = 20) -> Tradition {
  Tradition { plan: Plan { occasion, invited }, last_kept }
}

// A life with one joke for each of these circles, and that many laughs and creases. The creases
// came one a year, from 21 on, so their captions can be told apart.
pub fn creased_by(
  circles: [(List<Person>, Int, Int)],
  age: Int = 90,
  met: [Person] = Person.all,
  departed: [Person] = [],
) -> Life {
  owners = circles.flat_map(((people, _, creases)) => List.filled(creases, people))
  staged(
    age,
    met.map(person => Friend(person, age, :larkfield, 8, 50)),
    departed: departed,
    jokes: circles.map(((circle, laughs, _)) => {
      Joke { circle, occasion: :visit, born: 20, last_told: age - 1, laughs }
    }),
    creases: List.filled_by(owners.size, i => Crease { circle: owners[i], age: 21 + i }),
  )
}

// You're ninety, and Otto's one joke has drawn all forty creases, at their deepest.
pub fn fully_creased() -> Life { creased_by([([:otto], 70_000, 40)], met: [:otto]) }

// Otto and Kofi's joke has paid 150 laughs and drawn three creases. Jun's has paid 60, and drawn
// one. Your friends are the four that seed 1 begins with.
pub fn two_circles_at(age: Int, departed: [Person] = []) -> Life {
  staged(
    age,
    Life(1).friends,
    departed: departed,
    jokes: [
      Joke {
        circle: [:jun],
        occasion: :visit,
        born: 20,
        last_told: 29,
        retellings: 30,
        laughs: 60,
      },
      Joke {
        circle: [:otto, :kofi],
        occasion: :trip,
        born: 21,
        last_told: 28,
        retellings: 9,
        laughs: 150,
      },
    ],
    creases: [
      Crease { circle: [:otto, :kofi], age: 22 },
      Crease { circle: [:jun], age: 24 },
      Crease { circle: [:otto, :kofi], age: 26 },
      Crease { circle: [:otto, :kofi], age: 29 },
    ],
  )
}

// You're 30, and Ada, Bashir, Cleo, Dev, Esme and Femi have never met. Their fondness lies just on
// either side of each step from "Distant" to "Dear".
pub fn six_strangers() -> Life {
  fondness: List<Fondness> = [24, 25, 54, 55, 79, 80]
  staged(30, List.filled_by(6, i => Friend(Person.all[i], 30, :larkfield, 8, fondness[i])))
}
