// Generated moves, for the rules that have no proof.
import json
import ./ideas { ideas_for }
import ./invitations { Invitation }
import ./life { Life }
import ./plan { Occasion }
import ./player { lived_until }

// Few positions, so that the same friends come up again and again.
type Position = Int where 0 <= it <= 7

type Move =
  | invite(List<Position>, Occasion, is_tradition: Bool)
  | follow_idea(Position)
  | end_tradition(Position)
  | go(Position)
  | answer(Bool)
  | end_year

type Moves = List<Move> where it.size <= 30

fn make(edit life: Life, move: Move) {
  match move {
    :invite(positions, preferred, is_tradition) => {
      people = positions.filter_map(i => life.friends.get(i)?.person)
      gathering = life.gather(life.plan_with(people, preferred)) catch _ { return }
      if is_tradition { life.start_tradition(gathering) }
    }
    :follow_idea(i) => if ideas_for(life).get(i % 4) is some(idea) {
      expect life.gather(idea.plan).guests == idea.plan.invited
    }
    :end_tradition(i) => if life.traditions.get(i) is some(tradition) {
      life.end_tradition(tradition.plan)
    }
    :go(i) => if life.invitations.reversed().get(i % 3) is some(invitation) {
      try_to_go(edit life, invitation)
    }
    :answer(is_yes) => if life.crossroads() is some(asked) { life.choose(asked, is_yes) }
    :end_year => end_year(edit life)
  }
}

// The invitation may be over. If it isn't, the day goes just as it was shown.
fn try_to_go(edit life: Life, invitation: Invitation) {
  (was, plan) = (copy life, invitation.plan())
  host = was.friend(invitation.host.person) else panic("a host is a friend")
  price = 4
    + was.you.journey_to(host.town)
    + [was.you.burdens.children, was.you.burdens.work].count(years => years > 0)
  can_go = invitation.age == was.age()
    and not was.calendar.this_year.any(gathering => gathering.plan.host == invitation.host)
    and was.crossroads() is none
    and price <= was.calendar.evenings_left()
    and (host.is_gone or host.evenings_left() >= 2)

  day = life.gather(plan) catch _ {
    expect not can_go and life == was
    return
  }

  expect can_go and day.evenings == price and day.guests == was.outlook(plan).guests
  expect day.retold == was.tellings(day.guests, mourned: plan.mourned())
  expect day.eulogy == was.eulogy(day.guests, plan.mourned())
  life.start_tradition(day)
  expect life.traditions.size == was.traditions.size
}

// The year's record has what was spent by hand, and what the traditions said they would take.
fn end_year(edit life: Life) {
  held = life.calendar.this_year + life.pencilled_in()
  life.turn_year() catch _ { return }
  year = life.calendar.past[life.age() - 21]
  expect year.gatherings == held.size and year.evenings == held.sum(gathering => gathering.evenings)
  expect year.laughs == held.sum(gathering => gathering.laughs())
}

fn expect_sound(life: Life) {
  // Reading a save tests every claim on its types too.
  expect json.decode<Life>(json.encode(life)) == life

  // Feelings are mutual, and those who share a joke have met.
  for friend in life.friends {
    for other in life.friends {
      expect friend.feelings.get(other.person) == other.feelings.get(friend.person)
      shares_a_joke = life.book.jokes.any(
        joke => joke.circle.has(friend.person) and joke.circle.has(other.person)
      )
      if shares_a_joke and friend.person != other.person { expect friend.has_met(other.person) }
    }
  }

  // No tradition is listed twice, or waits for the dead.
  plans = life.traditions.map(tradition => tradition.plan)
  expect Set.of(plans).size == plans.size
  expect not plans.any(plan => plan.invited.any(person => life.departed().has(person)))
}

test "whatever the moves, a life can be saved, and does what it said" (moves: Moves, seed: u8) {
  set_time_limit(120s)
  var life = lived_until(each(20, 26, 49, 79, 87), seed)
  expect_sound(life)
  for move in moves {
    make(edit life, move)
    expect_sound(life)
  }
}

test "the busiest year is recorded in full" {
  var life = Life(1)
  for i in 0..13 { make(edit life, :invite([i % 4], :visit, false)) }
  end_year(edit life)
  expect life.calendar.past[0].gatherings == 13 and life.calendar.past[0].unspent() == 1
}

test "a second visit starts a joke about a quarter of the time" {
  var started = 0
  for seed in 0..1000 {
    var life = Life(u32(seed))
    for _ in 0..2 { make(edit life, :invite([0], :visit, false)) }
    started += life.book.jokes.size - 1
  }

  expect 210 <= started <= 290
}
