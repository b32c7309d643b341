import random
import ../days { adas_birthday, adas_party, adas_wedding, go_to, hugos_funeral }
import ../staging { staged, tradition_of }
import ./friend { Feeling, Fondness }
import ./jokes { Telling }
import ./life { Life }
import ./luck { wedding_age }
import ./outlook { Obstacle }
import ./player { live_a_year }

// Ada is 49, and knows all of your other friends but Wen.
fn before_her_birthday(fondness: Fondness, age: Int = 49) -> Life {
  others: List<(Person, Fondness, Feeling?)> = [
    (:wen, 95, none),
    (:sami, 90, :avoids),
    (:kofi, 50, :likes),
    (:jun, 50, :likes),
    (:esme, 60, :likes),
    (:dev, 70, :likes),
    (:hugo, 30, :adores),
  ]
  var ada = Friend(:ada, 49, :larkfield, 8, fondness), friends = List<Friend>()
  for (person, their_fondness, feeling) in others {
    friends.push(Friend(person, 46, :larkfield, 8, their_fondness))
    if feeling is some(felt) { ada.meet(person, felt) }
  }

  staged(age, friends + [ada])
}

test "a guest list has the adored, then the fondest, then the earliest met, and stays so" {
  var life = before_her_birthday(43)
  life.turn_year()
  expect life.friend(:ada)?.fondness == 40
  host = Host { person: :ada, age: 50, town: :larkfield }
  sent = Invitation {
    age: 50,
    occasion: :birthday,
    host,
    listed: [:ada, :hugo, :dev, :esme, :kofi],
  }

  expect life.open_invitations() == [sent]

  _ = life.gather(life.plan_with([:jun], :visit))
  expect json.decode<Life>(json.encode(life)).open_invitations() == [sent]
  life.turn_year()
  expect life.open_invitations() == []
}

test "a host whose fondness has faded to 39 doesn't invite you" {
  var life = before_her_birthday(42)
  life.turn_year()
  expect life.friend(:ada)?.fondness == 39 and life.invitations == []
}

test "an invitation can come at 89, but not at ninety" {
  var life = before_her_birthday(80, age: each(88, 89))
  life.turn_year()
  expect life.invitations.size == 90 - life.age()
}

test "a funeral takes a shared joke, and lists four of the living" {
  var friends = copy before_her_birthday(0).friends
  for i in [6, 7] { friends[i].pass_away() }
  joke = Joke { circle: [:dev, :ada], occasion: :visit, born: 20, last_told: 20 }
  sent = invitations_for(78, friends, [:dies(:hugo), :dies(:ada)], [joke])
  expect sent.map(it => (it.occasion, it.host.person, it.listed))
    == [(:funeral, :ada, [:dev, :esme, :kofi, :jun])]
  expect invitations_for(79, friends, [], [joke]) == []
}

test "each year brings just the invitations that its friends owe, and drifting stops for them" {
  set_time_limit(120s)
  seed = u32(each(1..9))
  var life = Life(seed), rng = random.new(seed)
  while life.age() < 89 {
    departed = life.departed()
    live_a_year(edit life, edit rng)
    var owed = List<(Person, Occasion)>()
    for friend in life.friends {
      person = friend.person
      if departed.has(person) { continue }
      if friend.is_gone {
        if life.circles().any(circle => circle.people.has(person)) { owed.push((person, :funeral)) }
      } else if friend.fondness >= 40 {
        if wedding_age(seed, person) == friend.age { owed.push((person, :wedding)) }
        if [50, 60, 70, 80].has(friend.age) { owed.push((person, :birthday)) }
      }
    }

    expect life.open_invitations().map(it => (it.host.person, it.occasion)) == owed
    expect life.open_invitations().all(it => life.friend(it.host.person)?.town == it.host.town)

    var drifter = copy life
    drifter.drift(5)
    expect not drifter.invitations.any(it => life.age() < it.age < drifter.age())
  }

  expect Set.of(life.invitations.map(it => it.occasion)).size == 3
}

test "a wedding costs only your own way there, brings strangers together, and starts a joke" {
  var life = adas_wedding()
  day = go_to(edit life, :ada)
  expect day.evenings == 10 and life.calendar.evenings_left() == 30
  expect life.friends.all(friend => friend.evenings_given == 2 and friend.fondness == 66)
  expect life.friends[0].has_met(:esme) and life.friends[2].has_met(:dev)
  expect day.new_joke == Telling { joke: 0, laughs: 3 }

  // Its circle is the same as a visit's would be, though the host led the list.
  expect life.book.jokes[0].circle == life.plan_with([:ada, :dev, :esme], :visit).invited
  expect go_to(edit life, :ada) fails Obstacle.not_invited
}

test "you can't go to a wedding without the evenings, or before a choice is answered" {
  var life = adas_wedding(evenings_left: 9)
  expect go_to(edit life, :ada) fails Obstacle.too_dear
  expect life == adas_wedding(evenings_left: 9)

  life = adas_wedding(evenings_left: 10, age: 43)
  expect go_to(edit life, :ada) fails Obstacle.undecided

  // A promotion adds an evening for work, and takes one off the journey.
  life.choose(:promotion, true)
  expect go_to(edit life, :ada).evenings == 10
}

test "you can't go to an invitation in a later year, or change its occasion or who is asked" {
  var life = adas_wedding()
  plan = life.invitations[0].plan()
  expect life.gather(Plan { ..plan, invited: [:ada] }) fails Obstacle.not_invited
  expect life.gather(Plan { ..plan, occasion: :funeral }) fails Obstacle.not_invited
  life.turn_year()
  expect go_to(edit life, :ada) fails Obstacle.not_invited
}

test "a friend's day keeps the tradition of just those who came, and can't become one" {
  var life = adas_party()
  day = go_to(edit life, :ada)
  expect day.guests == [:kofi, :ada]
  expect life.traditions.map(tradition => tradition.last_kept) == [50, 20]

  life.end_tradition(life.plan_with(day.guests, :visit))
  life.start_tradition(day)
  expect life.traditions.size == 1
}

test "you can't go to a birthday once its host has run out of time, though others could come" {
  var life = adas_party()
  for _ in 0..4 { _ = life.gather(life.plan_with([:ada], :visit)) }
  expect go_to(edit life, :ada) fails Obstacle.host_cannot_come(:ada)
}

test "a funeral pays for its eulogy and its other jokes, draws creases, and starts no joke" {
  var life = hugos_funeral()
  day = go_to(edit life, :hugo)
  expect day.evenings == 6 and day.guests == [:ada, :dev] and day.new_joke is none
  expect day.retold == [Telling { joke: 0, laughs: 48 }, Telling { joke: 1, laughs: 4 }]
  expect life.creases.map(crease => crease.circle) == [[:hugo, :ada], [:hugo, :ada]]
}

test "jokes that were told earlier in the year pay one at a funeral, except for the eulogy" {
  var life = hugos_funeral()
  expect life.gather(life.plan_with([:ada], :visit)).new_joke?.joke == 3
  expect go_to(edit life, :hugo).retold.map(it => (it.joke, it.laughs)) == [(0, 48), (1, 1), (3, 1)]
}

test "you can go to a funeral alone" {
  var life = hugos_funeral(listed: [])
  day = go_to(edit life, :hugo)
  expect day.guests == [] and day.evenings == 6 and day.laughs() == 0
  expect life.book == hugos_funeral().book and json.decode<Life>(json.encode(life)) == life
}

test "going to one invitation leaves another open" {
  var life = adas_birthday(is_in_mourning: true)
  _ = go_to(edit life, :ada)
  expect life.open_invitations().map(it => it.occasion) == [:funeral]
}

test "missing days costs a friend a quarter, once, after traditions and before the fading" {
  (was, fondness) = each(
    (adas_birthday(), 55),
    (adas_birthday(is_in_mourning: true), 55),
    (adas_birthday(traditions: [tradition_of(:visit, [:ada])]), 58),
  )
  var life = copy was
  life.turn_year()
  expect life.friends.map(friend => friend.fondness) == [fondness, 74, 80]
  expect life.open_invitations() == [] and life.invitations == was.invitations
}

test "a missed wedding is only minded by its host, and a missed funeral by all on its list" {
  var wedding = adas_wedding(), funeral = hugos_funeral()
  expect wedding.cost_of_missing(wedding.invitations[0]) == [(:ada, 15)]
  expect funeral.cost_of_missing(funeral.invitations[0]) == [(:ada, 15), (:dev, 15)]
  wedding.turn_year()
  funeral.turn_year()
  expect wedding.friends.map(friend => friend.fondness) == [55, 42, 55]
  expect funeral.friends.map(friend => friend.fondness) == [42, 42, 55, 55, 80]
}

test "a day that you went to costs no fondness, and one that you missed only costs it that year" {
  var went = adas_birthday(), missed = adas_birthday()
  _ = go_to(edit went, :ada)
  went.turn_year()
  for _ in 0..2 { missed.turn_year() }
  expect went.friends[0].fondness == 77 and missed.friends[0].fondness == 51
}
