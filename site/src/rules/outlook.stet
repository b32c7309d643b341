// What would happen if a plan were held. The page shows this, and a life acts on it.
import ./bill { Bill, You, bill_for, bill_for_going }
import ./friend { Friend }
import ./people { Person }
import ./plan { Plan, max_guests }
import ./rulebook {
  accepting, asked_and_free, can_be_held, has_strangers, is_free, price, price_of,
}

pub type Obstacle =
  | nobody_can_come
  | too_many
  | strangers(Person, Person)
  | nobody_to_introduce
  | host_cannot_come(Person)
  | not_invited
  | too_dear
  | undecided
  | life_is_over

// Those who are asked and have the time. A friend only weighs these in deciding whether to come.
pub fn company(friends: [Friend], plan: Plan) -> List<Person> {
  claim result == asked_and_free(friends, plan)

  friends
    .filter(friend => plan.invited.has(friend.person) and friend.has_time_for(plan.occasion))
    .map(friend => friend.person)
}

pub fn is_coming(friend: Friend, plan: Plan, others: [Person]) -> Bool {
  plan.invited.has(friend.person) and friend.reply(plan.occasion, others) == :yes
}

// Returns two of these friends who have never met.
pub fn strangers_among(friends: [Friend]) -> (Person, Person)? {
  claim (result is not none) == has_strangers(friends)

  for i, friend in friends {
    other = friends[i + 1..].first_where(later => not friend.has_met(later.person)) else continue
    return (friend.person, other.person)
  }

  none
}

// You can only bring strangers together by an introduction, and an introduction needs strangers. A
// friend's day needs nobody but a living host.
fn obstacle_among(guests: [Friend], plan: Plan) -> Obstacle? {
  if plan.invited.size > max_guests { return :too_many }
  if plan.host is some(host) {
    can_go_ahead = plan.occasion == :funeral or guests.any(guest => guest.person == host.person)
    return if can_go_ahead { none } else { :host_cannot_come(host.person) }
  }

  if guests.is_empty() { return :nobody_can_come }

  is_introduction = plan.occasion == :introduction
  match strangers_among(guests) {
    some((a, b)) => if is_introduction { none } else { :strangers(a, b) }
    none => if is_introduction { :nobody_to_introduce } else { none }
  }
}

pub data Outlook { guests: List<Person>, bill: Bill, obstacle: Obstacle? }

pub fn outlook_for(you: You, friends: [Friend], evenings_left: Int, plan: Plan) -> Outlook {
  claim result.guests == accepting(friends, plan).map(friend => friend.person)
  claim result.bill.total() == price_of(you, friends, plan)
  claim (result.obstacle is none) == can_be_held(you, friends, evenings_left, plan)
  claim if result.obstacle is none {
    (plan.occasion == :funeral or not result.guests.is_empty())
      and 0 < result.bill.total() <= evenings_left
  }

  others = company(friends, plan)
  guests = friends.filter(friend => is_coming(friend, plan, others))
  bill = match plan.host {
    some(host) => bill_for_going(you, plan.occasion, host.town)
    none => bill_for(you, plan.occasion, guests)
  }

  var obstacle = obstacle_among(guests, plan)
  if obstacle is none and bill.total() > evenings_left { obstacle = :too_dear }
  Outlook { guests: guests.map(guest => guest.person), bill, obstacle }
}

// What stands in the way of a gathering, with the figures or the names that say what to change.
pub type Shortfall =
  | evenings(needed: Int, left: Int)
  | guests(busy: List<Person>, unwilling: List<Person>)

// This is none unless the plan is too dear, or nobody would come.
pub fn shortfall_of(you: You, friends: [Friend], evenings_left: Int, plan: Plan) -> Shortfall? {
  require plan.host is none

  spec guests = accepting(friends, plan)
  claim match result {
    some(:evenings(needed, left)) => guests.size > 0
      and needed == price(you, plan.occasion, guests)
      and left == evenings_left
      and needed > left
    // Whoever has the time and doesn't accept isn't keen enough.
    some(:guests(busy, unwilling)) => guests.size == 0
      and unwilling == asked_and_free(friends, plan)
      and every person: Person {
        busy.has(person)
          == (plan.invited.has(person) and any friend in friends {
            friend.person == person and not is_free(friend, plan.occasion)
          })
      }
    none => can_be_held(you, friends, evenings_left, plan)
      or plan.invited.size > 5
      or (guests.size > 0 and has_strangers(guests) != (plan.occasion == :introduction))
  }

  outlook = outlook_for(you, friends, evenings_left, plan)
  match try outlook.obstacle {
    :too_dear => :evenings(outlook.bill.total(), evenings_left)
    :nobody_can_come => {
      busy = friends
        .filter(
          friend => plan.invited.has(friend.person) and not friend.has_time_for(plan.occasion)
        )
        .map(friend => friend.person)
      :guests(busy, company(friends, plan))
    }
    else => none
  }
}
