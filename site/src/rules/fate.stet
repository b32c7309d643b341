// What happens to your friends, whatever you do.
import json { Json }
import random { Rng }
import ./friend { Burdens, Friend, retirement_age }
import ./luck { Seed }
import ./people { Person, your_child }
import ./towns { Town, hometown }

// How someone comes into your life.
pub type Meeting = through(Person) | at_work | next_door | at_class | on_a_bench | grown_up

pub Meeting is Json

pub type News =
  | arrives(Person, Meeting)
  | moves(Person, Town)
  | has_child(Person)
  | gets_busy(Person)
  | children_grow(Person)
  | work_eases(Person)
  | retires(Person)
  | dies(Person)
  | marries(Person)

pub News is Json

pub fn News.is_momentous(self) -> Bool { self is :arrives(_, _) | :dies(_) }

pub const childhood_years = 12

// A friend who is this fond of you may bring a friend of theirs into your life.
const fondness_to_share = 60

// You begin with four acquaintances in your hometown, of whom only the first two know each other.
pub fn first_acquaintances(seed: Seed) -> List<Friend> {
  claim result.size == 4 and result.all_distinct(friend => friend.person)

  var rng = luck.dice(seed, :opening)
  strangers = Person.all.filter(person => person != your_child)
  prove every i, a in strangers {
    every j, b in strangers { i == j or a != b }
  }

  people = rng.sample(strangers, 4)
  prove every j in 0..people.size {
    every i in 0..j { people[i] != people[j] }
  }

  var friends = List<Friend>()
  for i, fondness in [38, 32, 28, 16] {
    invariant friends.size == i and every j, friend in friends { friend.person == people[j] }

    friends.push(Friend(people[i], rng.between(19, 22), hometown, rng.between(8, 12), fondness))
  }

  friends[0].meet(people[1], :likes)
  friends[1].meet(people[0], :likes)
  friends
}

// Makes every friend a year older, and returns what became of them.
pub fn age_friends(edit friends: [Friend], edit rng: Rng) -> List<News> {
  claim every friend in friends { friend.is_gone or friend.evenings_given == 0 }
  claim every i, friend in old friends {
    if friend.is_gone { friends[i] == friend } else { friends[i].age == friend.age + 1 }
  }

  var news = List<News>()
  for edit friend in friends {
    if friend.is_gone { continue }
    expected = milestones(friend)
    friend.grow_older()
    surprising = surprise(edit friend, edit rng)
    if not friend.is_gone { news.extend(expected) }
    if surprising is some(item) { news.push(item) }
  }

  news
}

// What this friend can look forward to at the turn of the year.
fn milestones(friend: Friend) -> List<News> {
  var news = List<News>()
  if friend.age + 1 == retirement_age { news.push(:retires(friend.person)) }
  if friend.burdens.children == 1 { news.push(:children_grow(friend.person)) }
  if friend.burdens.work == 1 { news.push(:work_eases(friend.person)) }
  news
}

fn surprise(edit friend: Friend, edit rng: Rng) -> News? {
  (person, age, burdens) = (friend.person, friend.age, friend.burdens)

  if age > retirement_age and rng.below(400) < age - retirement_age {
    friend.pass_away()
    return :dies(person)
  }

  if rng.below(100) < (if age < 35 { 7 } else { 2 }) {
    town = try rng.choice(Town.all.filter(other => other != friend.town))
    friend.move_to(town)
    return :moves(person, town)
  }

  if 26 <= age < 40 and not burdens.has_children() and rng.below(100) < 8 {
    friend.take_on(Burdens { ..burdens, children: childhood_years })
    return :has_child(person)
  }

  if 24 <= age < 58 and not burdens.has_work() and rng.below(100) < 4 {
    friend.take_on(Burdens { ..burdens, work: rng.between(3, 7) })
    return :gets_busy(person)
  }

  none
}

pub fn weddings(seed: Seed, friends: [Friend]) -> List<News> {
  friends
    .filter(friend => not friend.is_gone and luck.wedding_age(seed, friend.person) == friend.age)
    .map(friend => News.marries(friend.person))
}

// Some people turn up in every life, so that nobody is left without anyone to see.
table chance_meeting(age: Int) -> Meeting? {
  25   => :at_work
  38   => :next_door
  55   => :at_class
  73   => :on_a_bench
  else => none
}

// Who you meet at this age, if anyone. Friends share a friend of theirs in only a few years.
pub fn meeting_at(age: Int, friends: [Friend], edit rng: Rng) -> Meeting? {
  if chance_meeting(age) is some(meeting) { return meeting }
  if age is not 23 | 30 | 47 { return none }

  close = friends.filter(friend => not friend.is_gone and friend.fondness >= fondness_to_share)
  :through((try rng.choice(close)).person)
}

pub spec fn only_adds_newcomers(was: [Friend], now: [Friend]) -> Bool {
  now.size >= was.size and every i, friend in now {
    if i < was.size {
      friend.evenings_given == was[i].evenings_given and friend.is_gone == was[i].is_gone
    } else {
      friend.evenings_given == 0
    }
  }
}

// Adds someone new. They live in your town, unless you meet them through a friend who lives
// elsewhere.
pub fn welcome(
  edit friends: List<Friend>,
  meeting: Meeting,
  your_age: Int,
  your_town: Town,
  edit rng: Rng,
) -> News? {
  claim only_adds_newcomers(old friends, friends)

  if meeting == :grown_up {
    if friends.any(known => known.person == your_child) { return none }
    friends.push(Friend(your_child, 18, your_town, 8, 80))
    return :arrives(your_child, meeting)
  }

  unmet = Person.all.filter(p => p != your_child and not friends.any(known => known.person == p))
  person = try rng.choice(unmet)

  // The older you are, the more of the people you meet are younger than you.
  age = your_age + 2 - rng.below(your_age / 4)
  var newcomer = Friend(person, age, your_town, rng.between(6, 12), rng.between(20, 34))
  for edit friend in friends {
    if meeting != :through(friend.person) { continue }
    newcomer.move_to(friend.town)
    newcomer.meet(friend.person, :adores)
    friend.meet(person, :adores)
  }

  friends.push(newcomer)
  :arrives(person, meeting)
}
