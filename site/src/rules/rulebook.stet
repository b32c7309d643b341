// The rules as README.md gives them, written out plainly for the claims. None of this calls the
// code that it judges, or borrows its numbers, so a slip in one isn't repeated in the other.
import ./calendar { Calendar, Gathering }
import ./friend { Friend }
import ./jokes { Joke, Reunion, Telling }
import ./people { Person }
import ./plan { Occasion, Plan }

// The evenings that a friend has for you in the whole of this year.
pub spec fn free_time(friend: Friend) -> Int {
  children = if friend.burdens.children > 0 { 4 } else { 0 }
  work = if friend.burdens.work > 0 { 3 } else { 0 }
  retirement = if friend.age >= 66 { 4 } else { 0 }
  max(friend.leisure - children - work + retirement, 2)
}

// The evenings that an occasion takes from each guest.
pub spec fn time_for(occasion: Occasion) -> Int {
  if occasion == :trip { 5 } else { 2 }
}

pub spec fn is_free(friend: Friend, occasion: Occasion) -> Bool {
  not friend.is_gone and friend.evenings_given + time_for(occasion) <= free_time(friend)
}

pub spec fn is_keen(friend: Friend, occasion: Occasion, company: [Person]) -> Bool {
  adored = company.count(other => friend.feelings.get(other) == :adores)
  avoided = company.count(other => friend.feelings.get(other) == :avoids)
  is_just_you_two = occasion == :visit and company.size <= 1
  needed = if occasion == :trip { 55 } else if is_just_you_two { 0 } else { 25 }
  friend.fondness + 15 * adored - 45 * avoided >= needed
}

pub spec fn asked_and_free(friends: [Friend], plan: Plan) -> [Person] {
  friends
    .filter(friend => plan.invited.has(friend.person) and is_free(friend, plan.occasion))
    .map(friend => friend.person)
}

// Whether one of these friends accepts an invitation.
pub spec fn accepts(friend: Friend, friends: [Friend], plan: Plan) -> Bool {
  plan.invited.has(friend.person)
    and is_free(friend, plan.occasion)
    and is_keen(friend, plan.occasion, asked_and_free(friends, plan))
}

pub spec fn accepting(friends: [Friend], plan: Plan) -> [Friend] {
  friends.filter(friend => accepts(friend, friends, plan))
}

// Whether a friend who knows the joke is among the guests. With you, that makes two.
pub spec fn is_known_to(joke: Joke, guests: [Person]) -> Bool {
  any person in joke.circle { guests.has(person) }
}

// What a joke pays at a reunion, which is nothing unless it's retold.
pub spec fn pay(joke: Joke, reunion: Reunion) -> Int {
  listeners = joke.circle.count(person => reunion.guests.has(person))
  present = 1 + listeners
  living = 1 + joke.circle.count(person => not reunion.departed.has(person))
  if present < 2 or 2 * present <= living { return 0 }
  if joke.last_told == reunion.age { return 1 }

  decades = max(reunion.age - joke.born, 0) / 10
  listeners * (1 + decades) * if joke.occasion == :trip { 2 } else { 1 }
}

// Whether the tellings list each joke that the reunion pays, once, with its pay, and no other.
pub spec fn lists_what_is_paid(tellings: [Telling], jokes: [Joke], reunion: Reunion) -> Bool {
  is_true = every telling in tellings {
    0 <= telling.joke < jokes.size
      and telling.laughs > 0
      and telling.laughs == pay(jokes[telling.joke], reunion)
  }

  is_complete = every i, joke in jokes {
    pay(joke, reunion) == 0 or any telling in tellings { telling.joke == i }
  }

  is_true and is_complete and tellings.all_distinct(telling => telling.joke)
}

// The evenings that these gatherings took from one person.
pub spec fn time_at(gatherings: [Gathering], person: Person) -> Int {
  gatherings.sum(gathering => if gathering.guests.has(person) {
    time_for(gathering.plan.occasion)
  } else {
    0
  })
}

pub spec fn laughs_shown(gathering: Gathering) -> Int {
  gathering.retold.sum(telling => telling.laughs) + (gathering.new_joke?.laughs else 0)
}

// All the laughs that were had at a life's gatherings.
pub spec fn laughs_lived(calendar: Calendar) -> Int {
  calendar.past.sum(year => year.laughs)
    + calendar.this_year.sum(gathering => laughs_shown(gathering))
}
