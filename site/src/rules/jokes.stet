// Running jokes: whose they are, when they are retold, and what they pay.
import json { Json }
import ./people { Person }
import ./plan { Occasion }
import ./rulebook {
  could_be_eulogy, is_eulogy, is_known_to, lists_what_is_paid, ordinary_pay, pay, total_pay,
}

// The friends who are with you at some age, and those who have died by then. You are at every
// reunion and know every joke, so you aren't listed here or in a joke's circle.
pub data Reunion {
  age: Int,
  guests: List<Person>,
  departed: List<Person> = [],
  // Whose funeral it is, if it's one.
  mourned: Person? = none,
}

pub data Joke is Json {
  // The friends who were there when it began.
  circle: List<Person>,
  occasion: Occasion,
  born: Int,
  last_told: Int,
  retellings: Int = 0,
  laughs: Int = 0,
}

// How many of its circle have to be with you for a joke to come up. Counting you, that makes more
// than half of the living people who know it, and never fewer than two.
pub fn Joke.friends_needed(self, departed: [Person]) -> Int {
  living = @circle.count(person => not departed.has(person))
  max((living + 1) / 2, 1)
}

fn Joke.listeners(self, reunion: Reunion) -> Int {
  @circle.count(person => reunion.guests.has(person))
}

// What each listener is worth. It goes up every ten years, and twice as fast for a trip's joke.
pub fn Joke.ripeness(self, age: Int) -> Int {
  claim result >= 1

  decades = max(age - @born, 0) / 10
  (decades + 1) * if @occasion == :trip { 2 } else { 1 }
}

// The laughs that this joke gets at a reunion, unless it's the eulogy. They're none if it doesn't
// come up. A joke that has already been told this year only gets one. Otherwise it pays double at
// the funeral of someone who knew it.
pub fn Joke.laughs_at(self, reunion: Reunion) -> Int {
  spec present = 1 + @circle.count(person => reunion.guests.has(person))
  spec living = 1 + @circle.count(person => not reunion.departed.has(person))
  claim result >= 0
  claim (result > 0) == (present >= 2 and 2 * present > living)
  claim result == ordinary_pay(self, reunion)

  listeners = @listeners(reunion)
  if listeners < @friends_needed(reunion.departed) { return 0 }
  if @last_told == reunion.age { return 1 }

  usual = listeners * @ripeness(reunion.age)
  if reunion.mourned is some(person) and @circle.has(person) { 2 * usual } else { usual }
}

// Everyone laughs at a eulogy, even those who are hearing it for the first time.
fn Joke.laughs_as_eulogy(self, reunion: Reunion) -> Int {
  2 * reunion.guests.size * @ripeness(reunion.age)
}

fn Joke.after(self, laughs: Int, age: Int) -> Joke {
  if laughs == 0 { return self }
  Joke { ..self, last_told: age, retellings: @retellings + 1, laughs: @laughs + laughs }
}

// `joke` is a position in the book.
pub data Telling is Json { joke: Int, laughs: Int }

pub type JokeBook { pub readonly jokes: List<Joke> = [] }
  claim every joke in @jokes { joke.laughs > 0 and not joke.circle.is_empty() }
  // A joke is never lost, and always belongs to the same people.
  claim every method {
    @jokes.size >= old @jokes.size and every i, joke in old @jokes {
      @jokes[i].circle == joke.circle and @jokes[i].laughs >= joke.laughs
    }
  }
  // Nor is it ever given another beginning, on which its pay depends.
  claim every method {
    every i, joke in old @jokes {
      @jokes[i].born == joke.born and @jokes[i].occasion == joke.occasion
    }
  }
  claim every method except [retell] {
    every i, joke in old @jokes { @jokes[i] == joke }
  }

pub JokeBook is Json

pub fn JokeBook.new() -> JokeBook { JokeBook {} }

pub fn JokeBook.laughs(self) -> Int { @jokes.sum(joke => joke.laughs) }

// The position of the joke that you'd stand up and tell, if this is a funeral. No joke is retold
// unless two who know it are together, so it's the dead friend's best of those that a guest knows.
pub fn JokeBook.eulogy(self, reunion: Reunion) -> Int? {
  claim every i: Int { (result == i) == is_eulogy(i, @jokes, reunion) }
  claim (result is not none) == any joke in @jokes { could_be_eulogy(joke, reunion) }

  mourned = try reunion.mourned
  List
    .filled_by(@jokes.size, i => i)
    .filter(i => @jokes[i].circle.has(mourned) and @jokes[i].listeners(reunion) > 0)
    .min_by(i => (-@jokes[i].laughs, @jokes[i].born, i))
}

// The laughs that each joke gets at a reunion.
fn JokeBook.payouts(self, reunion: Reunion) -> List<Int> {
  claim result.size == @jokes.size
    and every i, laughs in result { laughs == pay(i, @jokes, reunion) }
  claim result.sum() == total_pay(@jokes, reunion)

  var payouts = @jokes.map(joke => joke.laughs_at(reunion))
  if @eulogy(reunion) is some(i) { payouts[i] = @jokes[i].laughs_as_eulogy(reunion) }
  payouts
}

// The jokes that a reunion would bring up, with the best first.
pub fn JokeBook.tellings(self, reunion: Reunion) -> List<Telling> {
  claim lists_what_is_paid(result, @jokes, reunion)
  claim every telling in result { is_known_to(@jokes[telling.joke], reunion.guests) }
  claim result.sum(telling => telling.laughs) == total_pay(@jokes, reunion)
  claim every i in 1..result.size { result[i - 1].laughs >= result[i].laughs }

  var tellings = List<Telling>()
  for i, laughs in @payouts(reunion) {
    invariant tellings.all_distinct(telling => telling.joke)
    invariant every telling in tellings { telling.joke < i }

    if laughs > 0 { tellings.push(Telling { joke: i, laughs }) }
  }

  tellings.sorted_by(telling => -telling.laughs)
}

pub fn JokeBook.retell(edit self, reunion: Reunion) {
  claim @jokes.size == old @jokes.size
  claim every i, joke in old @jokes {
    @jokes[i].laughs == joke.laughs + pay(i, old @jokes, reunion)
  }

  claim every i, joke in old @jokes {
    if pay(i, old @jokes, reunion) == 0 {
      @jokes[i] == joke
    } else {
      @jokes[i].retellings == joke.retellings + 1 and @jokes[i].last_told == reunion.age
    }
  }

  claim @jokes.sum(joke => joke.laughs)
    == (old @jokes).sum(joke => joke.laughs) + total_pay(old @jokes, reunion)

  // Nothing happens to a joke unless a friend who knows it is with you.
  claim every i, joke in old @jokes {
    @jokes[i] == joke or any person in joke.circle { reunion.guests.has(person) }
  }

  payouts = @payouts(reunion)
  for i, laughs in payouts { @jokes[i] = @jokes[i].after(laughs, reunion.age) }
}

// Starts a joke among the guests, and returns its first telling.
pub fn JokeBook.coin(edit self, occasion: Occasion, reunion: Reunion) -> Telling {
  proved require not reunion.guests.is_empty()
  claim @jokes.size == old @jokes.size + 1 and result.joke == old @jokes.size
  claim @jokes.sum(joke => joke.laughs) == (old @jokes).sum(joke => joke.laughs) + result.laughs
  claim @jokes[result.joke].circle == reunion.guests
  claim @jokes[result.joke].occasion == occasion and @jokes[result.joke].born == reunion.age
  claim @jokes[result.joke].laughs == result.laughs and @jokes[result.joke].last_told == reunion.age

  var joke = Joke { circle: reunion.guests, occasion, born: reunion.age, last_told: reunion.age }
  joke.laughs = reunion.guests.size * joke.ripeness(reunion.age)
  telling = Telling { joke: @jokes.size, laughs: joke.laughs }
  @jokes.push(joke)
  telling
}

// The percentage chance of a new joke. People with many old ones mostly fall back on those.
pub fn new_joke_chance(occasion: Occasion, jokes_retold: Size) -> Int {
  match occasion {
    :visit | :birthday => if jokes_retold == 0 { 100 } else { 50 / (jokes_retold + 1) }
    :introduction | :wedding => 100
    :trip => min(250 / (jokes_retold + 1), 100)
    :funeral => 0
  }
}
