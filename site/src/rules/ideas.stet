// Gatherings to suggest, for a player who doesn't know what to do next.
import ./life { Life }
import ./people { Person }
import ./plan { Plan }

pub type Reason = neglected | never_met | ripe_jokes(laughs: Int) | close_enough

pub data Idea { reason: Reason, plan: Plan }

// Only what everyone would accept, and you can afford, is ever suggested.
fn is_possible(life: Life, plan: Plan) -> Bool {
  outlook = life.outlook(plan)
  outlook.obstacle is none and outlook.guests == plan.invited
}

pub fn ideas_for(life: Life) -> List<Idea> {
  var ideas = List<Idea>()
  for found in [ripest(life), neglected(life), introduction(life), trip(life)] {
    if found is some(idea) and not ideas.any(other => other.plan == idea.plan) { ideas.push(idea) }
  }

  ideas
}

fn laughs_of(life: Life, plan: Plan) -> Int {
  life.tellings(plan.invited).sum(telling => telling.laughs)
}

// The circle whose jokes would pay best for the evenings, of those that no tradition looks after.
fn ripest(life: Life) -> Idea? {
  plans = life.circles()
    .map(circle => life.plan_with(circle.people, :visit))
    .filter(plan => is_possible(life, plan) and not life.has_tradition(plan))
    .filter(
      plan => life.tellings(plan.invited)
        .any(telling => life.book.jokes[telling.joke].last_told < life.age())
    )
  plan = try plans.max_by(plan => laughs_of(life, plan) * 100 / life.outlook(plan).bill.total())
  Idea { reason: :ripe_jokes(laughs_of(life, plan)), plan }
}

fn is_in_a_tradition(life: Life, person: Person) -> Bool {
  life.traditions.any(tradition => tradition.plan.invited.has(person))
}

fn neglected(life: Life) -> Idea? {
  unseen = life.friends.filter(friend => {
    is_forgotten = friend.evenings_given == 0 and not is_in_a_tradition(life, friend.person)
    is_forgotten and is_possible(life, life.plan_with([friend.person], :visit))
  })

  friend = try unseen.max_by(friend => friend.fondness)
  Idea { reason: :neglected, plan: life.plan_with([friend.person], :visit) }
}

fn introduction(life: Life) -> Idea? {
  fondest_first = life.friends.sorted_by(friend => -friend.fondness)
  for i, friend in fondest_first {
    for other in fondest_first[..i] {
      plan = life.plan_with([friend.person, other.person], :visit)
      if plan.occasion == :introduction and is_possible(life, plan) {
        return Idea { reason: :never_met, plan }
      }
    }
  }

  none
}

fn trip(life: Life) -> Idea? {
  plans = life.circles()
    .map(circle => life.plan_with(circle.people, :trip))
    .filter(plan => is_possible(life, plan) and not life.has_tradition(plan))
  Idea { reason: :close_enough, plan: try plans.max_by(plan => plan.invited.size) }
}
