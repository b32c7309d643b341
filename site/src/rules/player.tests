// A sociable player, who lives whole lives for the other tests and shows that the game is in
// balance.
import random { Rng }
import ./life { Life }
import ./luck { Seed }
import ./plan { Plan, your_occasions }

// Goes to most invitations, tries a few gatherings at random each year, and makes traditions of the
// ones that go best.
pub fn lived_until(age: Int, seed: Seed) -> Life {
  var life = Life(seed), rng = random.new(seed)
  while life.age() < age { live_a_year(edit life, edit rng) }
  life
}

pub fn live_a_year(edit life: Life, edit rng: Rng) {
  if life.crossroads() is some(crossroads) { life.choose(crossroads, rng.chance(0.5)) }
  for invitation in life.open_invitations() {
    if rng.chance(0.7) {
      _ = life.gather(invitation.plan()) catch _ { continue }
    }
  }

  for _ in 0..4 { try_something(edit life, edit rng) }
  life.turn_year()
}

fn try_something(edit life: Life, edit rng: Rng) {
  asked = rng.sample(life.friends.map(friend => friend.person), rng.between(1, 4))
  invited = life.friends.map(friend => friend.person).filter(person => asked.has(person))
  occasion = rng.choice(your_occasions) else return
  gathering = life.gather(Plan { occasion, invited }) catch _ { return }
  if gathering.guests.size > 1 and life.traditions.size < 6 { life.start_tradition(gathering) }
}

test "a sociable life is wrinkled slowly, and its books add up" {
  life = lived_until(90, each(1, 2, 3))
  expect life.book.laughs() == life.calendar.past.sum(year => year.laughs)
  expect life.circles().sum(circle => circle.creases.size) == life.creases.size

  expect life.creases.count(crease => crease.age < 30) <= 8
  expect life.creases.size >= 20
  expect life.creases.any(crease => crease.age >= 70)
}
