// Lives that have an open invitation, which the rules' tests and the page's both start from.
import ./rules/bill { You }
import ./rules/calendar { Gathering }
import ./rules/friend { Burdens, Friend }
import ./rules/invitations { Invitation }
import ./rules/jokes { Joke }
import ./rules/life { Entry, Life }
import ./rules/people { Person }
import ./rules/plan { Host, Occasion }
import ./rules/traditions { Tradition }
import ./staging { late_hugo, staged, tradition_of }

// The host is as old as you are.
pub fn invitation_to(occasion: Occasion, friend: Friend, listed: List<Person>) -> Invitation {
  host = Host { person: friend.person, age: friend.age, town: friend.town }
  Invitation { age: friend.age, occasion, host, listed }
}

// Goes to this friend's latest day. It tries even if that's over, so a test can see it refused.
pub fn go_to(edit life: Life, host: Person) -> Gathering {
  day = life.invitations.last_where(it => it.host.person == host) else panic("they never asked you")
  life.gather(day.plan())
}

// You have small children, and Ada marries overseas. Dev and Esme haven't met.
pub fn adas_wedding(evenings_left: Int = 40, age: Int = 35) -> Life {
  var ada = Friend(:ada, age, :port_lumen, 8, 60)
  var dev = Friend(:dev, age, :saltby, 8, 60), esme = Friend(:esme, age, :kingsbridge, 8, 60)
  dev.take_on(Burdens { work: 3 })
  for person in [Person.dev, Person.esme] { ada.meet(person, :likes) }
  dev.meet(:ada, :likes)
  esme.meet(:ada, :likes)
  staged(
    age,
    [dev, ada, esme],
    evenings_left: evenings_left,
    invitations: [invitation_to(:wedding, ada, [:ada, :dev, :esme])],
    you: You { burdens: Burdens { children: 9 } },
  )
}

// Dev has one evening left, and Esme and Kofi avoid each other. Two traditions are due.
pub fn adas_party() -> Life {
  var friends = [
    Friend(:kofi, 50, :larkfield, 8, 70),
    Friend(:ada, 50, :larkfield, 8, 80),
    Friend(:esme, 50, :larkfield, 8, 60),
    Friend(:dev, 50, :larkfield, 6, 50),
  ]
  friends[0].meet(:esme, :avoids)
  friends[2].meet(:kofi, :avoids)
  friends[3].attend(:trip)
  listed: List<Person> = [:ada, :kofi, :esme, :dev]
  for edit friend in friends {
    for other in listed { friend.meet(other, :likes) }
  }

  staged(
    50,
    friends,
    traditions: [tradition_of(:visit, [:kofi, :ada]), tradition_of(:visit, [:ada])],
    invitations: [invitation_to(:birthday, friends[1], listed)],
  )
}

// Ada has six evenings, and has asked only you to her birthday.
pub fn adas_birthday(
  evenings_left: Int = 40,
  traditions: [Tradition] = [],
  is_in_mourning: Bool = false,
) -> Life {
  ada = Friend(:ada, 50, :larkfield, 6, 80)
  hugo = late_hugo(50)
  var invitations: List<Invitation> = [invitation_to(:birthday, ada, [:ada])]
  if is_in_mourning { invitations.push(invitation_to(:funeral, hugo, [:ada])) }
  staged(
    50,
    [ada, Friend(:dev, 50, :larkfield, 8, 80), hugo],
    traditions: traditions,
    evenings_left: evenings_left,
    invitations: invitations,
  )
}

// A joke that hasn't been told yet in the year that you're 78.
pub fn old_joke(circle: List<Person>, occasion: Occasion, born: Int, laughs: Int) -> Joke {
  Joke { circle, occasion, born, last_told: 77, laughs }
}

// Hugo's best joke is the first, though the last has earned more.
pub fn three_jokes() -> List<Joke> {
  [
    old_joke([:hugo, :ada], :trip, 25, 900),
    old_joke([:hugo, :dev], :visit, 40, 300),
    old_joke([:ada, :dev], :visit, 60, 1000),
  ]
}

// You're 78, and Ada and Dev are asked to the funeral of each friend who has died. With this seed,
// a first visit with Ada starts no joke.
pub fn mourning(jokes: [Joke], dead: [Person] = [:hugo], is_dev_busy: Bool = false) -> Life {
  people: List<Person> = [:hugo, :ada, :dev, :esme, :kofi]
  var friends = people.map(person => Friend(person, 78, :larkfield, 7, 60))
  for edit friend in friends {
    for other in people { friend.meet(other, :likes) }
  }

  // Two trips leave him one of his eleven evenings.
  if is_dev_busy {
    for _ in 0..2 { friends[2].attend(:trip) }
  }

  staged(
    78,
    friends,
    departed: dead,
    chronicle: dead.map(person => Entry { age: 78, news: :dies(person) }),
    jokes: jokes,
    invitations: friends
      .filter(it => dead.has(it.person))
      .map(it => invitation_to(:funeral, it, [:ada, :dev])),
    seed: 3,
  )
}

// You're 78, and Hugo has died in Saltby.
pub fn hugos_funeral(listed: List<Person> = [:ada, :dev]) -> Life {
  hugo = late_hugo(78, town: :saltby)
  living: List<Person> = [:ada, :dev, :esme, :kofi]
  jokes = [
    Joke { circle: [:hugo, :ada], occasion: :trip, born: 25, last_told: 77, laughs: 1 },
    Joke { circle: [:ada, :dev], occasion: :visit, born: 60, last_told: 77, laughs: 1 },
    Joke {
      circle: [:hugo, :ada, :esme, :kofi],
      occasion: :visit,
      born: 60,
      last_told: 77,
      laughs: 1,
    },
  ]
  staged(
    78,
    living.map(person => Friend(person, 78, :larkfield, 8, 60)) + [hugo],
    chronicle: [Entry { age: 78, news: :dies(:hugo) }],
    jokes: jokes,
    invitations: [invitation_to(:funeral, hugo, listed)],
  )
}
