// How a gathering would go, as both the planner and an invitation show it.
import icons { Icon }
import ../game { Game }
import ../rules/bill { Bill }
import ../rules/friend { Friend, Reply, keenness_needed }
import ../rules/jokes { new_joke_chance }
import ../rules/life { Life }
import ../rules/outlook { Obstacle, Outlook }
import ../rules/plan { Plan, max_guests }
import ../wording { evenings, invitation_title, listed, names }
import ./cameo { Cameo }
import ./tellings { Tellings }

// Who would come, and why the others wouldn't.
pub view Guests(game: Game, plan: Plan) {
  <ul class="guests">
    for person in plan.invited {
      friend = game.life.friend(person) else continue
      reply = game.life.reply(friend, plan)
      <li class.declines={reply != :yes}>
        <Cameo game={game} person={person}/>
        <p><b>{person.first_name}</b>" {answer(friend, reply, plan)}"</p>
      </li>
    }
  </ul>
}

fn answer(friend: Friend, reply: Reply, plan: Plan) -> Text {
  match reply {
    :yes => if friend.fondness >= keenness_needed(:trip, true) and plan.occasion != :funeral {
      "would love to."
    } else {
      "will come."
    }
    :gone => "is gone."
    :no_time => "has {evenings(friend.evenings_left())} free this year, and would need {plan.occasion.guest_evenings}."
    :put_off(others) =>
      "would rather not, if {names(others)} {if others.size == 1 { "is" } else { "are" }} asked."
    :not_close_enough => "doesn't feel close enough yet. Try a visit, just the two of you."
  }
}

// The jokes that would come up, the chance of a new one, and the price.
pub view Prospects(life: Life, plan: Plan, outlook: Outlook) {
  live tellings = life.tellings(outlook.guests, mourned: plan.mourned())
  live eulogy = life.eulogy(outlook.guests, plan.mourned())
  live chance = new_joke_chance(plan.occasion, @tellings.size)

  <Tellings life={life} tellings={@tellings} heading="Sure to come up" eulogy={@eulogy}/>
  if plan.mourned() is some(person) and @eulogy is none {
    <p class="hint no-eulogy">
      "There'd be no eulogy. It takes a friend there who knows one of {person.first_name}'s jokes."
    </p>
  }
  <dl class="terms">
    <dt>"New joke"</dt>
    <dd class="chance">
      if @chance == 100 {
        "Certain"
      } else if plan.occasion == :funeral {
        "None"
      } else {
        "{@chance}% chance"
      }
    </dd>
    <dt>"Evenings"</dt>
    <dd class="bill">{itemized(outlook.bill)}</dd>
  </dl>
}

// The parts of a bill, as in "4 together + 2 for travel".
fn itemized(bill: Bill) -> Text {
  parts = [
    (bill.company, "together"),
    (bill.travel, "for travel"),
    (bill.children, "for children"),
    (bill.work, "for work"),
  ]
  parts.filter(part => part.0 > 0).map(part => "{part.0} {part.1}").join(" + ")
}

// Why a plan can't be held.
pub view Hitch(life: Life, outlook: Outlook) {
  if outlook.obstacle is some(obstacle) {
    <p class="obstacle" role="status">{explain(obstacle, life, outlook.bill)}</p>
  }
}

fn explain(obstacle: Obstacle, life: Life, bill: Bill) -> Text {
  match obstacle {
    :nobody_can_come => "Nobody would come."
    :too_many => "There's only room for {max_guests} guests."
    :strangers(a, b) => "{a.first_name} and {b.first_name} have to be introduced first."
    :nobody_to_introduce => "Among those who'd come, there's nobody to introduce."
    :host_cannot_come(host) => "{host.first_name} has run out of time this year."
    :not_invited => "That invitation isn't open."
    :too_dear =>
      "That takes {evenings(bill.total())}, and you have {life.calendar.evenings_left()} left."
    :undecided => "You have something to decide first."
    :life_is_over => "Your evenings have all been spent."
  }
}

// Warns of the invitations that a plan would put out of reach.
pub view Clash(life: Life, plan: Plan) {
  live lost = life.put_out_of_reach_by(plan)

  if @lost.is_empty() { return }
  <p class="clash" role="status">
    <Icon name={icons.triangle_alert}/>
    "You'd miss {listed(@lost.map(invitation_title))}. After this, there wouldn't be the evenings."
  </p>
}
