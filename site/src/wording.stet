// How the page puts people and numbers into words.
import ./art/lines { feature_of }
import ./rules/creases { Circle, Crease }
import ./rules/friend { Fondness }
import ./rules/invitations { Invitation }
import ./rules/life { Life }
import ./rules/people { Person }
import ./rules/plan { Plan }

// Joins words as in "Ada, Dev and Wen".
pub fn listed(words: [Text], conjunction: Str = "and") -> Text {
  last = words.last() else return ""
  if words.size == 1 { last } else { "{words[..words.size - 1].join(", ")} {conjunction} {last}" }
}

pub fn names(people: [Person], conjunction: Str = "and") -> Text {
  listed(people.map(person => Text(person.first_name)), conjunction: conjunction)
}

expect names([]) == ""
  and names([:ada]) == "Ada"
  and names([:ada, :dev, :wen]) == "Ada, Dev and Wen"

pub fn evenings(count: Int) -> Text { count.with_noun("evening", "evenings") }
pub fn laughs(count: Int) -> Text { count.with_noun("laugh", "laughs") }
pub fn years(count: Int) -> Text { count.with_noun("year", "years") }

// The steps are where a friend starts to accept company, and then trips.
pub table closeness(fondness: Fondness) -> Str {
  0..=24  => "Distant"
  25..=54 => "Friendly"
  55..=79 => "Close"
  else    => "Dear"
}

// Your own gatherings are named for these people, and a friend's day for its host.
pub fn gathering_title(plan: Plan, people: [Person]) -> Text {
  match (plan.occasion, plan.host) {
    (:visit, _) => "A visit with {names(people)}"
    (:introduction, _) => "Introducing {names(people)}"
    (:trip, _) => "A trip with {names(people)}"
    (:wedding, some(host)) => "{host.person.first_name}'s wedding"
    (:birthday, some(host)) => "{host.person.first_name}'s {host.age}th birthday"
    (:funeral, some(host)) => "{host.person.first_name}'s funeral"
    (_, none) => panic("a friend's day has a host")
  }
}

pub fn invitation_title(invitation: Invitation) -> Text {
  gathering_title(invitation.plan(), invitation.listed)
}

// Whether all of a crease's circle had died before it showed. A death is told as its year begins,
// so it comes before any crease of that year.
fn is_in_memory(life: Life, crease: Crease) -> Bool {
  crease.circle.all(person => {
    life.chronicle.any(entry => entry.news == :dies(person) and entry.age <= crease.age)
  })
}

// Says whose a crease is, as in "from Ada and Dev".
pub fn credit(life: Life, crease: Crease) -> Text {
  "{if is_in_memory(life, crease) { "in memory of" } else { "from" }} {names(crease.circle)}"
}

// Lists one circle's creases, with the age at which each came.
pub fn marks(life: Life, circle: Circle) -> Text {
  each_mark = circle.creases.map(i => {
    crease = life.creases[i]
    mark = "{feature_of(i).title} at {crease.age}"
    if is_in_memory(life, crease) { "{mark}, {credit(life, crease)}" } else { mark }
  })

  each_mark.join(" · ")
}

// Says where one crease came from.
pub fn provenance(life: Life, position: Int) -> Text {
  crease = life.creases[position]
  "{feature_of(position).title}, {credit(life, crease)}, since you were {crease.age}."
}
