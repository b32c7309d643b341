import test_tabs { css }
import ./art/looks { Look }
import ./game { Game }
import ./helpers { open_life }
import ./keepsake { keepsake }
import ./rules/creases { Crease }
import ./rules/friend { Friend }
import ./rules/jokes { Joke }
import ./rules/life { Entry }
import ./rules/player { lived_until }
import ./staging { staged }

// Hugo and Ada drew these creases, with a joke for each, and die at these ages of yours.
fn bereaved(age: Int, creases: [Crease], deaths: [(Person, Int)]) -> Life {
  so_far = deaths.filter(death => death.1 <= age)
  staged(
    age,
    [Person.hugo, Person.ada].map(person => Friend(person, age, :larkfield, 8, 50)),
    departed: so_far.map(death => death.0),
    chronicle: so_far.map(death => Entry { age: death.1, news: :dies(death.0) }),
    jokes: creases.map(crease => {
      Joke { circle: crease.circle, occasion: :visit, born: 20, last_told: 20, laughs: 100 }
    }),
    creases: creases,
  )
}

test "a crease is in memory of its circle, if they had all died before it showed" {
  creases = [
    Crease { circle: [:hugo], age: 77 },
    Crease { circle: [:hugo], age: 78 },
    Crease { circle: [:hugo], age: 80 },
    Crease { circle: [:hugo, :ada], age: 80 },
    Crease { circle: [:hugo, :ada], age: 85 },
  ]
  life = bereaved(90, creases, [(:hugo, 78), (:ada, 85)])
  expect List.filled_by(5, i => provenance(life, i)) == [
    "Smile lines, from Hugo, since you were 77.",
    "Crow's feet, in memory of Hugo, since you were 78.",
    "Crinkles under the eyes, in memory of Hugo, since you were 80.",
    "Crow's feet, from Hugo and Ada, since you were 80.",
    "Dimples, in memory of Hugo and Ada, since you were 85.",
  ]
}

test "everywhere that a crease is announced or traced says whether it's in memory" with test_tabs {
  set_time_limit(120s)

  // The crease comes at 78. Whoever dies at 99 outlives you.
  (hugo_dies, ada_dies) = (each(77, 78, 79), each(76, 78, 79, 99))
  is_shared = each(false, true)
  circle: List<Person> = if is_shared { [:hugo, :ada] } else { [:hugo] }
  is_after = hugo_dies <= 78 and (ada_dies <= 78 or not is_shared)
  source = "{if is_after { "in memory of" } else { "from" }} {names(circle)}"
  traced = "Smile lines, {source}, since you were 78."
  mark = if is_after { "Smile lines at 78, {source}" } else { "Smile lines at 78" }

  (creases, deaths) =
    ([Crease { circle, age: 78 }], [(Person.hugo, hugo_dies), (Person.ada, ada_dies)])
  playing = open_life(bereaved(79, creases, deaths))
  expect playing.texts(css(".wrinkle")) == ["Smile lines, {source}."]
  expect playing.attribute(css(".mirror li button"), "data-tip") == mark
  playing.hover(css(".crease"))
  expect playing.texts(css(".mirror .tally .hint")) == [traced]
  playing.close()

  life = bereaved(90, creases, deaths)
  ended = open_life(life)
  ended.click(css(".crease"))
  expect ended.texts(css(".caption")) == [traced] and ended.texts(css(".marks")) == [mark]
  expect keepsake(Game { name: "Sam", look: Look {}, life }).contains("<title>{traced}</title>")
}

test "in a played life, a crease is in memory just if its circle was dead in its year" {
  set_time_limit(120s)
  life = lived_until(90, 10)
  var in_memory = 0
  for i, crease in life.creases {
    if crease.age < 60 { continue }
    departed = lived_until(crease.age, 10).departed()
    is_after = crease.circle.all(person => departed.has(person))
    expect provenance(life, i).contains(", in memory of ") == is_after
    if is_after { in_memory += 1 }
  }

  expect in_memory == 1
}
