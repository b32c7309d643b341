// How laughter becomes the lines on a face.
import json { Json }
import ./jokes { Joke }
import ./people { Person }

pub const max_creases = 40

// `age` is when it first showed.
pub data Crease is Json { circle: List<Person>, age: Int }

// The laughs that a life needs before its face has this many creases. Old jokes pay far more than
// new ones, so the steps grow to keep the lines coming slowly.
pub fn laughs_for(creases: Int) -> Int { 12 * creases * creases }

pub fn laughs_of(jokes: [Joke], circle: [Person]) -> Int {
  jokes.sum(joke => if joke.circle == circle { joke.laughs } else { 0 })
}

// The next crease goes to the circle that has the most laughter not yet shown. This is how seats
// are shared out by the Sainte-Laguë method, which is fair to small circles.
fn next_circle(jokes: [Joke], creases: [Crease]) -> List<Person> {
  proved require not jokes.is_empty()
  claim any joke in jokes { joke.circle == result }

  best = jokes.find_max_by(joke => {
    laughs_of(jokes, joke.circle) / (2 * creases.count(crease => crease.circle == joke.circle) + 1)
  })

  jokes[best else panic("there's at least one joke")].circle
}

// Adds the creases that the jokes' laughs have earned.
pub fn etch(edit creases: List<Crease>, jokes: [Joke], age: Int) {
  spec total = jokes.sum(joke => joke.laughs)
  claim creases.size >= old creases.size and every i, crease in old creases { creases[i] == crease }
  claim every i in old creases.size..creases.size {
    any joke in jokes { joke.circle == creases[i].circle }
  }

  claim every i in old creases.size..creases.size { creases[i].age == age }

  // No crease comes early, and none that's due is left out.
  claim creases.size == old creases.size or total >= laughs_for(creases.size)
  claim creases.size >= max_creases or total < laughs_for(creases.size + 1)
  claim creases.size <= max(old creases.size, max_creases)

  laughs = jokes.sum(joke => joke.laughs)
  while creases.size < max_creases and laughs >= laughs_for(creases.size + 1) {
    creases.push(Crease { circle: next_circle(jokes, creases), age })
  }
}

// Everything that one group of friends has left you. Jokes and creases are given by position.
pub data Circle { people: List<Person>, laughs: Int, jokes: List<Int>, creases: List<Int> }

// Whether a circle lists just its own jokes and creases, and all of them.
pub spec fn is_true_to(circle: Circle, jokes: [Joke], creases: [Crease]) -> Bool {
  lists_just(circle.jokes, jokes.map(joke => joke.circle), circle.people)
    and lists_just(circle.creases, creases.map(crease => crease.circle), circle.people)
    and circle.laughs == jokes.sum(joke => share_of(joke, circle.people))
}

spec fn lists_just(positions: [Int], owners: [List<Person>], people: [Person]) -> Bool {
  are_theirs = every i in positions { 0 <= i < owners.size and owners[i] == people }
  are_all = every i, owner in owners { owner != people or positions.has(i) }
  are_theirs and are_all and positions.all_distinct(i => i)
}

spec fn share_of(joke: Joke, people: [Person]) -> Int {
  if joke.circle == people { joke.laughs } else { 0 }
}

// The circles, in the order that they first had a joke.
pub fn circles(jokes: [Joke], creases: [Crease]) -> List<Circle> {
  claim every circle in result { is_true_to(circle, jokes, creases) and circle.jokes.size > 0 }
  claim every joke in jokes {
    any circle in result { circle.people == joke.circle }
  }

  claim result.all_distinct(circle => circle.people)

  var found = Map<List<Person>, Circle>()
  for i, joke in jokes {
    invariant every people, circle in found {
      circle.people == people and is_true_to(circle, jokes[..i], []) and circle.jokes.size > 0
    }

    invariant every earlier in jokes[..i] { found.has(earlier.circle) }

    prove found.has(joke.circle) or jokes[..i].sum(earlier => share_of(earlier, joke.circle)) == 0
    empty = Circle { people: joke.circle, laughs: 0, jokes: [], creases: [] }
    edit circle = found.get_or_insert(joke.circle, empty)
    circle.laughs += joke.laughs
    circle.jokes.push(i)
  }

  for i, crease in creases {
    invariant every people, circle in found {
      circle.people == people and is_true_to(circle, jokes, creases[..i]) and circle.jokes.size > 0
    }

    invariant every joke in jokes { found.has(joke.circle) }

    if edit found.get(crease.circle) is some(circle) { circle.creases.push(i) }
  }

  found.values()
}

// The positions of the circles that have a crease, with the most laughs first.
pub fn marking(circles: [Circle]) -> List<Int> {
  claim every i in result { 0 <= i < circles.size and circles[i].creases.size > 0 }
  claim every i, circle in circles { circle.creases.is_empty() or result.has(i) }

  List
    .filled_by(circles.size, i => i)
    .filter(i => not circles[i].creases.is_empty())
    .sorted_by(i => -circles[i].laughs)
}

// All that one friend had a part in. `circles` are positions in the list of circles.
pub data Part { circles: List<Int> = [], laughs: Int = 0, creases: Int = 0 }

pub fn part_of(person: Person, circles: [Circle]) -> Part {
  spec theirs = circles.filter(circle => circle.people.has(person))
  claim every i, circle in circles { result.circles.has(i) == circle.people.has(person) }
  claim result.laughs == theirs.sum(circle => circle.laughs)
  claim result.creases == theirs.sum(circle => circle.creases.size)

  var part = Part {}
  for i, circle in circles {
    if not circle.people.has(person) { continue }
    part.circles.push(i)
    part.laughs += circle.laughs
    part.creases += circle.creases.size
  }

  part
}

// Those of these friends who have the most creases, in the same order.
pub fn most_marking(friends: [Person], circles: [Circle]) -> List<Person> {
  // No friend has more creases than one who is named, and nobody who has as many is left out.
  claim every person: Person {
    theirs = creases_owed_to(person, circles)
    result.has(person)
      == (friends.has(person)
        and theirs > 0
        and every other in friends { creases_owed_to(other, circles) <= theirs })
  }

  claim result.is_empty() == every person in friends { creases_owed_to(person, circles) == 0 }

  most = friends.map(person => part_of(person, circles).creases).max() else return []
  if most == 0 {
    []
  } else {
    friends.filter(person => part_of(person, circles).creases == most)
  }
}

spec fn creases_owed_to(person: Person, circles: [Circle]) -> Int {
  circles.filter(circle => circle.people.has(person)).sum(circle => circle.creases.size)
}
