// Your traditions, and what will become of each this year.
import icons { Icon }
import ../game { Game }
import ../rules/calendar { Gathering }
import ../rules/life { Life }
import ../rules/traditions { Tradition, repeat_of }
import ../session
import ../wording { evenings, gathering_title, names }
import ./cameo { Cameos }

fn prospect(tradition: Tradition, life: Life, pencilled: [Gathering]) -> Text {
  plan = tradition.plan
  if tradition.last_kept == life.age() { return "Kept this year" }
  if life.crossroads() is not none { return "Waiting for your decision" }

  if pencilled.first_where(gathering => gathering.plan == plan) is some(own) {
    absent = plan.invited.filter(person => not own.guests.has(person))
    cost = "Will take {evenings(own.evenings)}"
    return if absent.is_empty() { cost } else { "{cost}, without {names(absent)}" }
  }

  is_covered = pencilled.any(gathering => repeat_of(gathering) == plan)
  if is_covered { "Will be kept as part of another" } else { "Will be missed this year" }
}

pub view Traditions(game: Game) {
  live pencilled = game.life.pencilled_in()

  if game.life.traditions.is_empty() { return }
  <section class="note traditions" tabindex="-1">
    <h2>"Traditions"</h2>
    <p class="hint">"These are kept for you as the year ends, if the evenings allow."</p>
    <ul class="rows">
      for tradition in game.life.traditions key tradition.plan {
        title = gathering_title(tradition.plan.occasion, tradition.plan.invited)
        <li>
          <button class="plain entry" on.click={session.propose(tradition.plan)}>
            <Cameos game={game} people={tradition.plan.invited}/>
            <span>{title} " " <small>{prospect(tradition, game.life, @pencilled)}</small></span>
          </button>
          <button
            class="ghost icon small"
            aria-label="End the tradition: {title}"
            on.click={session.end_tradition(tradition.plan)}
          >
            <Icon name={icons.x}/>
          </button>
        </li>
      }
    </ul>
  </section>
}
