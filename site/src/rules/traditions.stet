// Gatherings that you mean to hold every year, so that you don't have to arrange them each time.
import json { Json }
import ./calendar { Gathering }
import ./people { Person }
import ./plan { Plan }

// A friend's day can't be a tradition, so nothing but your own choice takes you to one.
pub data Tradition is Json { plan: Plan, last_kept: Int } where plan.host is none

// The plan that would hold a gathering again. People are only introduced once, and visit after
// that.
pub fn repeat_of(gathering: Gathering) -> Plan {
  occasion = gathering.plan.occasion
  Plan { occasion: if occasion == :trip { occasion } else { :visit }, invited: gathering.guests }
}

// A tradition counts as kept when its people were all asked, or when it's just they who came.
pub fn mark_kept(edit traditions: [Tradition], gathering: Gathering, age: Int) {
  for edit tradition in traditions {
    if tradition.plan == gathering.plan or tradition.plan == repeat_of(gathering) {
      tradition.last_kept = age
    }
  }
}

// The longest neglected comes first, so they take turns when there aren't enough evenings for all
// of them. That leaves those already kept this year last.
pub fn in_turn(traditions: [Tradition]) -> List<Tradition> {
  traditions.sorted_by(tradition => tradition.last_kept)
}

// Those that are still to be kept this year.
pub fn due(traditions: [Tradition], age: Int) -> List<Plan> {
  in_turn(traditions)
    .filter(tradition => tradition.last_kept < age)
    .map(tradition => tradition.plan)
}

// A tradition goes on among whoever is left.
pub fn without(traditions: [Tradition], departed: [Person]) -> List<Tradition> {
  var remaining = List<Tradition>()
  for tradition in traditions {
    invited = tradition.plan.invited.filter(person => not departed.has(person))
    plan = Plan { ..tradition.plan, invited }
    if invited.is_empty() or remaining.any(other => other.plan == plan) { continue }
    remaining.push(Tradition { ..tradition, plan })
  }

  remaining
}
