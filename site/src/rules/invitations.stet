// The days that your friends ask you to: weddings, big birthdays and funerals.
import json { Json }
import ./fate { News }
import ./friend { Friend }
import ./jokes { Joke }
import ./people { Person }
import ./plan { Host, Occasion, Plan }
import ./rulebook { invites_you, is_answered_by, is_guest_list, minds_your_absence }

const fondness_to_invite = 40
const max_other_guests = 4

// Who came, on a day that you went to. `jokes_before` is how many jokes you had until then, and
// `eulogy` is a position in the book.
pub data Attendance is Json {
  guests: List<Person>,
  jokes_before: Int,
  started_a_joke: Bool,
  eulogy: Int? = none,
}

pub data Invitation is Json {
  // Your age in the one year that it lasts.
  age: Int,
  occasion: Occasion,
  host: Host,
  // The guest list, which begins with the host if they're alive.
  listed: List<Person>,
  attendance: Attendance? = none,
} where occasion.has_host

pub fn Invitation.plan(self) -> Plan { Plan { occasion: @occasion, invited: @listed, host: @host } }

pub fn Invitation.is_open(self, your_age: Int) -> Bool { @age == your_age and @attendance is none }

// Closes the invitation that this plan answers, if there is one.
pub fn mark_attended(edit invitations: [Invitation], plan: Plan, age: Int, attendance: Attendance) {
  claim every i, was in old invitations {
    invitations[i]
      == if is_answered_by(was, plan, age) { Invitation { ..was, attendance } } else { was }
  }

  for edit invitation in invitations {
    if invitation.is_open(age) and invitation.plan() == plan { invitation.attendance = attendance }
  }
}

// Those who mind if you don't go.
pub fn Invitation.expecting_you(self) -> List<Person> {
  if @occasion == :funeral { @listed } else { [@host.person] }
}

// However many of their days you missed, a friend is only disappointed once.
pub fn disappoint(edit friends: [Friend], missed: [Invitation]) {
  claim every i, friend in old friends {
    is_let_down = any invitation in missed { minds_your_absence(friend.person, invitation) }
    friends[i].fondness == friend.fondness - if is_let_down { friend.fondness / 4 } else { 0 }
  }

  for edit friend in friends {
    if missed.any(invitation => invitation.expecting_you().has(friend.person)) {
      friend.be_disappointed()
    }
  }
}

// The invitations that come with a year's news.
pub fn invitations_for(
  age: Int,
  friends: [Friend],
  news: [News],
  jokes: [Joke],
) -> List<Invitation> {
  claim every invitation in result {
    invitation.is_open(age) and any host in friends {
      invitation.host == Host { person: host.person, age: host.age, town: host.town }
        and invites_you(host, invitation.occasion, news, jokes)
    }
  }

  claim every host in friends {
    every occasion: Occasion {
      not invites_you(host, occasion, news, jokes)
        or any invitation in result { invitation.host.person == host.person }
    }
  }

  friends.filter_map(host => Invitation {
    age,
    occasion: try occasion_of(host, news, jokes),
    host: Host { person: host.person, age: host.age, town: host.town },
    listed: guest_list(host, friends),
  })
}

// What this friend asks you to, if anything.
fn occasion_of(host: Friend, news: [News], jokes: [Joke]) -> Occasion? {
  if host.is_gone {
    is_asked = news.has(:dies(host.person)) and jokes.any(joke => joke.circle.has(host.person))
    return if is_asked { :funeral } else { none }
  }

  if host.fondness < fondness_to_invite { return none }
  if news.has(:marries(host.person)) { return :wedding }
  if host.age is 50 | 60 | 70 | 80 { :birthday } else { none }
}

fn guest_list(host: Friend, friends: [Friend]) -> List<Person> {
  var listed = other_guests(host, friends).map(i => friends[i].person)
  if not host.is_gone { listed.insert(0, host.person) }
  listed
}

// These are positions among your friends, who are kept in the order that you met them.
fn other_guests(host: Friend, friends: [Friend]) -> List<Int> {
  claim is_guest_list(result, host, friends)

  List
    .filled_by(friends.size, i => i)
    .filter(
      i => not friends[i].is_gone and host.feelings.get(friends[i].person) is some(:adores | :likes)
    )
    .sorted_by(i => (host.feelings.get(friends[i].person) != :adores, -friends[i].fondness, i))
    .first_items(max_other_guests)
}
