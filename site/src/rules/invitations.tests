import random
import ../helpers { staged }
import ./friend { Feeling, Fondness }
import ./life { Life }
import ./luck { wedding_age }
import ./player { live_a_year }

// Ada is 49, and knows all of your other friends but Wen.
fn before_her_birthday(fondness: Fondness, age: Int = 49) -> Life {
  others: List<(Person, Fondness, Feeling?)> = [
    (:wen, 95, none),
    (:sami, 90, :avoids),
    (:kofi, 50, :likes),
    (:jun, 50, :likes),
    (:esme, 60, :likes),
    (:dev, 70, :likes),
    (:hugo, 30, :adores),
  ]
  var ada = Friend(:ada, 49, :larkfield, 8, fondness), friends = List<Friend>()
  for (person, their_fondness, feeling) in others {
    friends.push(Friend(person, 46, :larkfield, 8, their_fondness))
    if feeling is some(felt) { ada.meet(person, felt) }
  }

  staged(age, friends + [ada])
}

test "a guest list has the adored, then the fondest, then the earliest met, and stays so" {
  var life = before_her_birthday(43)
  life.turn_year()
  expect life.friend(:ada)?.fondness == 40
  host = Host { person: :ada, age: 50, town: :larkfield }
  sent = Invitation {
    age: 50,
    occasion: :birthday,
    host,
    listed: [:ada, :hugo, :dev, :esme, :kofi],
  }

  expect life.open_invitations() == [sent]

  _ = life.gather(life.plan_with([:jun], :visit))
  expect json.decode<Life>(json.encode(life)).open_invitations() == [sent]
  life.turn_year()
  expect life.open_invitations() == []
}

test "a host whose fondness has faded to 39 doesn't invite you" {
  var life = before_her_birthday(42)
  life.turn_year()
  expect life.friend(:ada)?.fondness == 39 and life.invitations == []
}

test "an invitation can come at 89, but not at ninety" {
  var life = before_her_birthday(80, age: each(88, 89))
  life.turn_year()
  expect life.invitations.size == 90 - life.age()
}

test "a funeral takes a shared joke, and lists four of the living" {
  var friends = copy before_her_birthday(0).friends
  for i in [6, 7] { friends[i].pass_away() }
  joke = Joke { circle: [:dev, :ada], occasion: :visit, born: 20, last_told: 20 }
  sent = invitations_for(78, friends, [:dies(:hugo), :dies(:ada)], [joke])
  expect sent.map(it => (it.occasion, it.host.person, it.listed))
    == [(:funeral, :ada, [:dev, :esme, :kofi, :jun])]
  expect invitations_for(79, friends, [], [joke]) == []
}

test "each year brings just the invitations that its friends owe, and drifting stops for them" {
  set_time_limit(120s)
  seed = u32(each(1..9))
  var life = Life(seed), rng = random.new(seed)
  while life.age() < 89 {
    departed = life.departed()
    live_a_year(edit life, edit rng)
    var owed = List<(Person, Occasion)>()
    for friend in life.friends {
      person = friend.person
      if departed.has(person) { continue }
      if friend.is_gone {
        if life.circles().any(circle => circle.people.has(person)) { owed.push((person, :funeral)) }
      } else if friend.fondness >= 40 {
        if wedding_age(seed, person) == friend.age { owed.push((person, :wedding)) }
        if [50, 60, 70, 80].has(friend.age) { owed.push((person, :birthday)) }
      }
    }

    expect life.open_invitations().map(it => (it.host.person, it.occasion)) == owed
    expect life.open_invitations().all(it => life.friend(it.host.person)?.town == it.host.town)

    var drifter = copy life
    drifter.drift(5)
    expect not drifter.invitations.any(it => life.age() < it.age < drifter.age())
  }

  expect Set.of(life.invitations.map(it => it.occasion)).size == 3
}
