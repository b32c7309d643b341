// The rules as README.md gives them, written out plainly for the claims. None of this calls the
// code that it judges, or borrows its numbers, so a slip in one isn't repeated in the other.
import ./bill { You }
import ./calendar { Calendar, Gathering }
import ./fate { News }
import ./friend { Burdens, Friend, Reply }
import ./invitations { Invitation }
import ./jokes { Joke, Reunion, Telling }
import ./people { Person }
import ./plan { Occasion, Plan }
import ./towns { Town }

// The evenings that a friend has for you in the whole of this year.
pub spec fn free_time(friend: Friend) -> Int {
  children = if friend.burdens.children > 0 { 4 } else { 0 }
  work = if friend.burdens.work > 0 { 3 } else { 0 }
  retirement = if friend.age >= 66 { 4 } else { 0 }
  max(friend.leisure - children - work + retirement, 2)
}

// The evenings that an occasion takes from each guest.
pub spec fn time_for(occasion: Occasion) -> Int {
  if occasion == :trip { 5 } else { 2 }
}

pub spec fn is_free(friend: Friend, occasion: Occasion) -> Bool {
  not friend.is_gone and friend.evenings_given + time_for(occasion) <= free_time(friend)
}

pub spec fn is_keen(friend: Friend, occasion: Occasion, company: [Person]) -> Bool {
  adored = company.count(other => friend.feelings.get(other) == :adores)
  avoided = company.count(other => friend.feelings.get(other) == :avoids)
  is_just_you_two = occasion == :visit and company.size <= 1
  needed = if occasion == :trip { 55 } else if is_just_you_two { 0 } else { 25 }
  friend.fondness + 15 * adored - 45 * avoided >= needed
}

// Whether a friend who has the time, and says no, can be believed. Leaving out those they name
// would win them over, and if they aren't close enough, leaving out all whom they avoid wouldn't.
pub spec fn can_be_believed(
  reply: Reply,
  friend: Friend,
  occasion: Occasion,
  company: [Person],
) -> Bool {
  match reply {
    :put_off(named) => is_keen(friend, occasion, company.filter(other => not named.has(other)))
    :not_close_enough =>
      not is_keen(friend, occasion, company.filter(other => friend.feelings.get(other) != :avoids))
    else => true
  }
}

pub spec fn asked_and_free(friends: [Friend], plan: Plan) -> [Person] {
  friends
    .filter(friend => plan.invited.has(friend.person) and is_free(friend, plan.occasion))
    .map(friend => friend.person)
}

// Whether one of these friends would come, if this plan were held.
pub spec fn accepts(friend: Friend, friends: [Friend], plan: Plan) -> Bool {
  plan.invited.has(friend.person)
    and is_free(friend, plan.occasion)
    and is_keen(friend, plan.occasion, asked_and_free(friends, plan))
}

pub spec fn accepting(friends: [Friend], plan: Plan) -> [Friend] {
  friends.filter(friend => accepts(friend, friends, plan))
}

// The evenings that it takes you to reach a town.
pub spec fn distance(you: You, town: Town) -> Int {
  if town == you.town { return 0 }

  is_abroad = town == :port_lumen or you.town == :port_lumen
  is_direct = town == :larkfield or you.town == :larkfield
  by_slow_train = if is_abroad { 5 } else if is_direct { 2 } else { 3 }
  if you.is_well_off { by_slow_train - 1 } else { by_slow_train }
}

spec fn fare(you: You, town: Town, guests: [Friend]) -> Int {
  if any guest in guests { guest.town == town } { distance(you, town) } else { 0 }
}

pub spec fn fares(you: You, occasion: Occasion, guests: [Friend]) -> Int {
  each_town = Town.all.map(town => fare(you, town, guests))
  if occasion == :trip { each_town.max() else 0 } else { each_town.sum() }
}

spec fn arranging(burdens: Burdens) -> Int {
  (if burdens.children > 0 { 1 } else { 0 }) + (if burdens.work > 0 { 1 } else { 0 })
}

// What one of your own gatherings costs.
pub spec fn price(you: You, occasion: Occasion, guests: [Friend]) -> Int {
  base = match occasion {
    :trip => 6
    :introduction => 3
    else => 2
  }

  base
    + guests.size
    + fares(you, occasion, guests)
    + arranging(you.burdens)
    + guests.sum(guest => arranging(guest.burdens))
}

// What a friend's wedding, birthday or funeral costs, whoever comes.
pub spec fn price_of_going(you: You, town: Town) -> Int {
  4 + distance(you, town) + arranging(you.burdens)
}

pub spec fn price_of(you: You, friends: [Friend], plan: Plan) -> Int {
  match plan.host {
    some(host) => price_of_going(you, host.town)
    none => price(you, plan.occasion, accepting(friends, plan))
  }
}

pub spec fn has_strangers(guests: [Friend]) -> Bool {
  any i in 0..guests.size {
    any j in i + 1..guests.size { not guests[i].feelings.has(guests[j].person) }
  }
}

pub spec fn can_be_held(you: You, friends: [Friend], evenings_left: Int, plan: Plan) -> Bool {
  guests = accepting(friends, plan)
  has_its_people = match plan.host {
    some(host) => plan.occasion == :funeral or any guest in guests { guest.person == host.person }
    none => guests.size > 0 and has_strangers(guests) == (plan.occasion == :introduction)
  }

  plan.invited.size <= 5 and has_its_people and price_of(you, friends, plan) <= evenings_left
}

// Whether a friend who knows the joke is among the guests. With you, that makes two.
pub spec fn is_known_to(joke: Joke, guests: [Person]) -> Bool {
  any person in joke.circle { guests.has(person) }
}

// What a joke pays at a reunion if it isn't the eulogy, which is nothing unless it's retold.
pub spec fn ordinary_pay(joke: Joke, reunion: Reunion) -> Int {
  listeners = joke.circle.count(person => reunion.guests.has(person))
  present = 1 + listeners
  living = 1 + joke.circle.count(person => not reunion.departed.has(person))
  if present < 2 or 2 * present <= living { return 0 }
  if joke.last_told == reunion.age { return 1 }

  decades = max(reunion.age - joke.born, 0) / 10
  usual = listeners * (1 + decades) * if joke.occasion == :trip { 2 } else { 1 }
  is_in_tribute = any person in joke.circle { reunion.mourned == person }
  if is_in_tribute { 2 * usual } else { usual }
}

pub spec fn could_be_eulogy(joke: Joke, reunion: Reunion) -> Bool {
  is_known_to(joke, reunion.guests) and any person in joke.circle { reunion.mourned == person }
}

// Whether the joke at this position is the eulogy. Jokes of one year began in the book's order.
pub spec fn is_eulogy(i: Int, jokes: [Joke], reunion: Reunion) -> Bool {
  if not (0 <= i < jokes.size) { return false }

  joke = jokes[i]
  could_be_eulogy(joke, reunion) and every j, other in jokes {
    began_first = joke.born < other.born or (joke.born == other.born and i <= j)
    if could_be_eulogy(other, reunion) {
      joke.laughs > other.laughs or (joke.laughs == other.laughs and began_first)
    }
  }
}

// What the joke at this position pays at a reunion.
pub spec fn pay(i: Int, jokes: [Joke], reunion: Reunion) -> Int {
  joke = jokes.get(i) else return 0
  if not is_eulogy(i, jokes, reunion) { return ordinary_pay(joke, reunion) }

  decades = max(reunion.age - joke.born, 0) / 10
  reunion.guests.size * (1 + decades) * if joke.occasion == :trip { 4 } else { 2 }
}

pub spec fn total_pay(jokes: [Joke], reunion: Reunion) -> Int {
  range_list(0, jokes.size).sum(i => pay(i, jokes, reunion))
}

// Whether the tellings list each joke that the reunion pays, once, with its pay, and no other.
pub spec fn lists_what_is_paid(tellings: [Telling], jokes: [Joke], reunion: Reunion) -> Bool {
  is_true = every telling in tellings {
    0 <= telling.joke < jokes.size
      and telling.laughs > 0
      and telling.laughs == pay(telling.joke, jokes, reunion)
  }

  is_complete = every i in 0..jokes.size {
    pay(i, jokes, reunion) == 0 or any telling in tellings { telling.joke == i }
  }

  is_true and is_complete and tellings.all_distinct(telling => telling.joke)
}

// The evenings that these gatherings took from one person.
pub spec fn time_at(gatherings: [Gathering], person: Person) -> Int {
  gatherings.sum(gathering => if gathering.guests.has(person) {
    time_for(gathering.plan.occasion)
  } else {
    0
  })
}

pub spec fn laughs_shown(gathering: Gathering) -> Int {
  gathering.retold.sum(telling => telling.laughs) + (gathering.new_joke?.laughs else 0)
}

// All the laughs that were had at a life's gatherings.
pub spec fn laughs_lived(calendar: Calendar) -> Int {
  calendar.past.sum(year => year.laughs)
    + calendar.this_year.sum(gathering => laughs_shown(gathering))
}

// Whether you're asked to this friend's day, in a year that has this news.
pub spec fn invites_you(host: Friend, occasion: Occasion, news: [News], jokes: [Joke]) -> Bool {
  is_fond = not host.is_gone and host.fondness >= 40
  match occasion {
    :wedding => is_fond and news.has(:marries(host.person))
    :birthday => is_fond and 50 <= host.age <= 80 and host.age % 10 == 0
    :funeral => host.is_gone
      and news.has(:dies(host.person))
      and any joke in jokes { joke.circle.has(host.person) }
    else => false
  }
}

spec fn is_welcome(friend: Friend, host: Friend) -> Bool {
  not friend.is_gone
    and host.feelings.has(friend.person)
    and host.feelings.get(friend.person) != :avoids
}

// Whether the host would ask the friend at one position before the friend at another.
spec fn is_preferred(i: Int, j: Int, host: Friend, friends: [Friend]) -> Bool {
  if not (0 <= i < friends.size and 0 <= j < friends.size) { return false }

  (a, b) = (friends[i], friends[j])
  is_adored = host.feelings.get(a.person) == :adores
  if is_adored != (host.feelings.get(b.person) == :adores) { return is_adored }
  if a.fondness != b.fondness { a.fondness > b.fondness } else { i < j }
}

// Whether the friends at these positions are just those whom the host asks, in order.
pub spec fn is_guest_list(positions: [Int], host: Friend, friends: [Friend]) -> Bool {
  are_welcome = every i in positions { 0 <= i < friends.size and is_welcome(friends[i], host) }
  is_in_order = every later in 0..positions.size {
    every earlier in 0..later {
      is_preferred(positions[earlier], positions[later], host, friends)
    }
  }

  nobody_is_passed_over = every j, friend in friends {
    if is_welcome(friend, host) and not positions.has(j) {
      positions.size == 4 and every i in positions { is_preferred(i, j, host, friends) }
    }
  }

  positions.size <= 4 and are_welcome and is_in_order and nobody_is_passed_over
}

// Whether this is the plan of going to an invitation that's still open at this age.
pub spec fn is_answered_by(invitation: Invitation, plan: Plan, age: Int) -> Bool {
  invitation.age == age
    and invitation.attendance is none
    and plan.occasion == invitation.occasion
    and plan.host == invitation.host
    and plan.invited == invitation.listed
}

pub spec fn minds_your_absence(person: Person, invitation: Invitation) -> Bool {
  if invitation.occasion == :funeral {
    invitation.listed.has(person)
  } else {
    invitation.host.person == person
  }
}
