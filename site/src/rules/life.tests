import codec
import json
import sha256
import ./plan { Occasion }
import ./player { live_a_year, lived_until }

// A plan for the friends at these positions. The first two know each other, and the fourth is too
// new to come out in company.
fn plan_for(life: Life, occasion: Occasion, positions: [Int]) -> Plan {
  Plan { occasion, invited: positions.map(i => life.friends[i].person) }
}

// A life in which you never see anyone, stopped before any choice that comes at this age.
fn idle_until(age: Int, seed: Seed, says_yes: Bool) -> Life {
  var life = Life(seed)
  while life.age() < age {
    if life.crossroads() is some(crossroads) { life.choose(crossroads, says_yes) }
    life.turn_year()
  }

  life
}

test "a life begins at twenty, with four acquaintances and forty evenings" (seed: Seed) {
  life = Life(seed)
  expect life.age() == 20 and life.calendar.evenings_left() == 40
  expect Set.of(life.friends.map(friend => friend.person)).size == 4
}

test "a first visit starts a joke, which the next year's visit retells" (seed: Seed) {
  var life = Life(seed)
  plan = plan_for(life, :visit, [0, 1])
  first = life.gather(plan)
  expect first.retold == [] and first.new_joke == Telling { joke: 0, laughs: 2 }
  expect life.calendar.evenings_left() == 36

  life.turn_year()
  expect life.gather(plan).retold == [Telling { joke: 0, laughs: 2 }]
}

test "someone who says no isn't paid for, and isn't in on the joke" (seed: Seed) {
  var life = Life(seed)
  gathering = life.gather(plan_for(life, :introduction, [3, 2, 0]))
  expect gathering.guests == [life.friends[0].person, life.friends[2].person]
  expect gathering.evenings == 5
  expect life.book.jokes[0].circle == gathering.guests
  expect life.friends.map(friend => friend.evenings_given) == [2, 0, 2, 0]
  expect life.friends.map(friend => friend.feelings.size) == [2, 1, 1, 0]
}

test "strangers have to be introduced, and only once" {
  var life = Life(1)
  expect life.gather(plan_for(life, :visit, [0, 2])) fails Obstacle.strangers(_, _)
  expect life.gather(plan_for(life, :introduction, [0, 1])) fails Obstacle.nobody_to_introduce
  _ = life.gather(plan_for(life, :introduction, [0, 2]))
  expect life.gather(plan_for(life, :introduction, [0, 2])) fails Obstacle.nobody_to_introduce
  expect life.gather(plan_for(life, :visit, [0, 2])).guests.size == 2
}

test "a gathering that nobody accepts, or that you can't afford, doesn't happen" {
  var life = Life(1)
  expect life.gather(plan_for(life, :trip, [0])) fails Obstacle.nobody_can_come
  expect life.gather(plan_for(life, :visit, [])) fails Obstacle.nobody_can_come

  for i in 0..13 { _ = life.gather(plan_for(life, :visit, [i % 4])) }
  expect life.calendar.evenings_left() == 1
  expect life.gather(plan_for(life, :visit, [1])) fails Obstacle.too_dear
}

test "five can be asked, but not six, even if fewer would come" {
  var life = idle_until(27, 1, says_yes: false)
  life.choose(:city_job, true)
  six = plan_for(life, :introduction, [0, 1, 2, 3, 4, 5])
  expect life.outlook(six).guests.size < 5
  expect life.gather(six) fails Obstacle.too_many
  expect life.outlook(plan_for(life, :introduction, [0, 1, 2, 3, 4])).obstacle != :too_many
}

test "nothing more happens at ninety" {
  var life = idle_until(90, 1, says_yes: false)
  expect life.age() == 90
  expect life.turn_year() fails Obstacle.life_is_over
  expect life.gather(plan_for(life, :visit, [0])) fails Obstacle.life_is_over
}

test "a crossroads holds up the year until it's answered, and is answered once" {
  var life = idle_until(27, 1, says_yes: false)
  expect life.turn_year() fails Obstacle.undecided
  expect life.gather(plan_for(life, :visit, [0])) fails Obstacle.undecided

  life.choose(:child, true)
  expect life.crossroads() == :city_job and life.you == You {}

  friends_before = life.friends.size
  life.choose(:city_job, true)
  life.choose(:city_job, true)
  expect life.you.town == :kingsbridge and life.you.burdens.work == 4
  expect life.friends[friends_before..].map(friend => friend.town) == [:kingsbridge, :kingsbridge]
}

test "a child costs an evening a time for twelve years, and is a friend from eighteen" {
  expect idle_until(43, 1, says_yes: true).you.burdens.has_children()
  expect not idle_until(44, 1, says_yes: true).you.burdens.has_children()
  expect idle_until(49, 1, says_yes: true).friend(:robin) is none
  expect idle_until(50, 1, says_yes: true).friend(:robin)?.age == 18
  expect idle_until(50, 1, says_yes: false).friend(:robin) is none
}

test "the news is true of the friends that it's about" (seed: Seed, says_yes: Bool) {
  life = idle_until(90, seed, says_yes)
  expect Set.of(life.friends.map(friend => friend.person)).size == life.friends.size

  for friend in life.friends {
    expect friend.is_gone == life.chronicle.any(entry => entry.news == :dies(friend.person))
    var town = friend.town
    for entry in life.chronicle {
      if entry.news is :moves(person, destination) and person == friend.person {
        town = destination
      }
    }

    expect friend.town == town
  }
}

test "a tradition is kept once a year, whether by hand or at the year's end" {
  var life = Life(1)
  gathering = life.gather(plan_for(life, :introduction, [0, 2]))
  life.start_tradition(gathering)
  life.start_tradition(gathering)
  expect life.traditions.map(tradition => tradition.plan) == [plan_for(life, :visit, [0, 2])]
  expect life.pencilled_in() == []

  life.turn_year()
  expect life.pencilled_in().map(held => held.guests) == [gathering.guests]
  life.turn_year()
  _ = life.gather(plan_for(life, :visit, [0, 2]))
  life.turn_year()
  life.end_tradition(plan_for(life, :visit, [0, 2]))
  life.turn_year()
  expect life.calendar.past.map(year => year.gatherings) == [1, 1, 1, 0]
}

test "drifting stops when someone arrives, at a crossroads, and at ninety" {
  var life = idle_until(22, 1, says_yes: false)
  life.drift(5)
  expect life.age() == 25
  life.drift(5)
  life.drift(5)
  expect life.age() == 27

  life = idle_until(89, 1, says_yes: false)
  life.drift(5)
  expect life.age() == 90
}

test "when a circle is down to one friend, its joke and its tradition go on with them" {
  var life = Life(1)
  life.start_tradition(life.gather(plan_for(life, :introduction, [0, 1, 2])))
  expect life.tellings([:mateo]) == []

  life.friends[0].pass_away()
  life.friends[1].pass_away()
  life.turn_year()
  expect life.tellings([:mateo]) == [Telling { joke: 0, laughs: 1 }]
  expect life.traditions.map(tradition => tradition.plan.invited) == [[:mateo]]
}

// A save in the oldest format that has to open. You're 28, and have had two trips and a visit.
const first_release: Str = embed "first_release.json"

test "a life that was saved in the oldest format opens, and can be carried on" {
  var life = json.decode<Life>(first_release)
  expect life.age() == 28 and life.calendar.evenings_left() == 21 and life.book.laughs() == 164
  expect life.friends.map(friend => friend.evenings_left()) == [3, 2, 0, 12, 12]
  expect life.gather(plan_for(life, :visit, [0, 1, 2])).guests == [:otto, :kofi]
}

test "a saved life that breaks a rule is refused" {
  (sound, damaged) = each(
    // Mateo has a trip's evenings back.
    (`"evenings_given":10`, `"evenings_given":5`),
    // He has given more than he has.
    (`"evenings_given":10`, `"evenings_given":11`),
    // Jun is your friend twice over.
    (`"person":"hugo"`, `"person":"jun"`),
    // Someone whom you never met came on a trip.
    (`"guests":["otto","mateo"]`, `"guests":["otto","mateo","wen"]`),
    // A joke has laughs that no gathering gave it.
    (`"retellings":4,"laughs":6`, `"retellings":4,"laughs":7`),
    // Kofi, alone with you, heard a joke that only Mateo knows.
    (`"evenings":3,"retold":[{"joke":1,`, `"evenings":3,"retold":[{"joke":4,`),
    // He heard one that isn't in the book.
    (`"evenings":3,"retold":[{"joke":1,`, `"evenings":3,"retold":[{"joke":8,`),
    // A crease belongs to a circle that has no joke.
    (`{"circle":["mateo"],"age":27}`, `{"circle":["jun"],"age":27}`),
  )
  expect first_release.contains(sound)
  expect json.try_decode<Life>(first_release.replace(sound, damaged)) is none
}

test "drifting stops in the year that a friend dies" (seed: Seed) {
  var life = idle_until(74, seed, says_yes: false)
  while life.age() < 90 {
    from = life.age()
    life.drift(5)
    deaths = life.chronicle.filter(entry => entry.news is :dies(_) and entry.age > from)
    expect deaths.all(entry => entry.age == life.age())
    expect life.age() == min(from + 5, 90) or not deaths.is_empty()
  }
}

test "the dead are left out of a plan, so that they can't make it an introduction" {
  var life = Life(1)
  expect life.plan_with([:mateo, :otto], :trip) == plan_for(life, :introduction, [0, 2])
  life.friends[2].pass_away()
  expect life.plan_with([:mateo, :otto], :trip) == plan_for(life, :trip, [0])
}

test "ending a tradition leaves another of the same people" {
  var life = Life(1)
  for _ in 0..3 { _ = life.gather(plan_for(life, :visit, [0])) }
  life.turn_year()
  life.start_tradition(life.gather(plan_for(life, :visit, [0])))
  life.start_tradition(life.gather(plan_for(life, :trip, [0])))
  life.end_tradition(plan_for(life, :visit, [0]))
  expect life.traditions.map(tradition => tradition.plan) == [plan_for(life, :trip, [0])]
}

test "a tradition isn't held again when an earlier one brought just its people together" {
  var life = Life(1)
  life.start_tradition(life.gather(plan_for(life, :visit, [0, 1])))
  life.start_tradition(life.gather(plan_for(life, :visit, [0])))
  life.turn_year()
  for _ in 0..4 { _ = life.gather(plan_for(life, :visit, [1])) }

  // Kofi has no time left, so Otto comes alone.
  expect life.pencilled_in().map(held => held.guests) == [[:otto]]
}

test "about two friends in three marry, once, from 25 to 45, and it's news however distant they are" {
  set_time_limit(120s)
  var ages = List<Int>()
  for seed in 0..150 {
    life = idle_until(50, u32(seed), says_yes: false)
    for friend in life.friends[..4] {
      told = life.chronicle.filter(entry => entry.news == :marries(friend.person))
      expect told.size <= 1
      ages.extend(told.map(entry => entry.age + friend.age - 50))
    }
  }

  expect 370 <= ages.size <= 430
  expect ages.min() == 25 and ages.max() == 45 and Set.of(ages).size == 21
}

// A digest covers the whole save at ninety, apart from the news of weddings and the fields for a
// friend's day. So it changes if any other rule does, or if chance is drawn in another order, which
// would also change how every saved life goes on.
test "four lives whose invitations are thrown away have fixed outcomes" {
  set_time_limit(120s)
  digests = [1, 2, 3, 4].map(seed => {
    var life = Life(u32(seed)), rng = random.new(seed)
    while life.age() < 90 {
      live_a_year(edit life, edit rng)
      life.invitations = []
    }

    life.chronicle.retain(entry => entry.news is not :marries(_))
    saved = json.encode(life).replace(`,"host":null`, "").replace(`,"invitations":[]`, "")
    codec.hex(sha256.sha256(saved)[..6])
  })

  expect digests == ["e831e10758a5", "507eced002c7", "18ec08d78c9d", "b031679dc25a"]
}

test "a life that goes to some invitations of each kind, and misses others, has a fixed outcome" {
  life = lived_until(90, 5)
  went_and_missed = [Occasion.wedding, Occasion.birthday, Occasion.funeral].map(occasion => {
    days = life.invitations.filter(invitation => invitation.occasion == occasion)
    (days.count(day => day.attendance is not none), days.count(day => day.attendance is none))
  })

  expect went_and_missed == [(1, 1), (12, 7), (4, 3)]
  expect (life.book.jokes.size, life.book.laughs(), life.creases.size) == (59, 6112, 22)

  // This covers all that's saved, with nothing left out.
  expect codec.hex(sha256.sha256(json.encode(life))[..6]) == "52fcb668481a"
}
