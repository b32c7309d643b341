// Your traditions, and what will become of each this year.
import icons { Icon }
import ../game { Game }
import ../rules/life { Life, Round }
import ../rules/outlook { Shortfall }
import ../rules/traditions { Tradition, in_turn, repeat_of }
import ../session
import ../wording { evenings, gathering_title, names }
import ./cameo { Cameos }

fn reason(shortfall: Shortfall) -> Text {
  match shortfall {
    :evenings(needed, 0) => "it needs {evenings(needed)}, and 0 will be left"
    :evenings(needed, left) => "it needs {evenings(needed)}, and only {left} will be left"
    :guests(busy, unwilling) => {
      var clauses = List<Text>()
      if not busy.is_empty() { clauses.push("{names(busy)} won't have the time") }
      if unwilling.size == 1 { clauses.push("{names(unwilling)} isn't keen enough") }
      if unwilling.size > 1 { clauses.push("{names(unwilling)} aren't keen enough") }
      clauses.join(", and ")
    }
  }
}

fn prospect(tradition: Tradition, life: Life, round: Round) -> Text {
  plan = tradition.plan
  if tradition.last_kept == life.age() { return "Kept this year" }
  if life.crossroads() is not none { return "Waiting for your decision" }

  if round.held.first_where(gathering => gathering.plan == plan) is some(own) {
    absent = plan.invited.filter(person => not own.guests.has(person))
    cost = "Will take {evenings(own.evenings)}"
    return if absent.is_empty() { cost } else { "{cost}, without {names(absent)}" }
  }

  is_covered = round.held.any(gathering => repeat_of(gathering) == plan)
  if is_covered { return "Will be kept as part of another" }

  // Only a save that was edited by hand has a tradition that anything else could stop.
  shortfall = round.shortfalls.get(plan) else return "Will be missed this year"
  "Will be missed this year: {reason(shortfall)}"
}

pub view Traditions(game: Game) {
  live round = game.life.rehearse_traditions()

  if game.life.traditions.is_empty() { return }
  <section class="note traditions" tabindex="-1">
    <h2>"Traditions"</h2>
    <p class="hint">
      "These are kept for you as the year ends, in this order, if the evenings allow."
    </p>
    <ul class="rows">
      for tradition in in_turn(game.life.traditions) key tradition.plan {
        title = gathering_title(tradition.plan, tradition.plan.invited)
        <li>
          <button class="plain entry" on.click={session.propose(tradition.plan)}>
            <Cameos game={game} people={tradition.plan.invited}/>
            <span>{title} " " <small>{prospect(tradition, game.life, @round)}</small></span>
          </button>
          <button
            class="ghost icon small"
            aria-label="End the tradition: {title}"
            on.click={session.end_tradition(tradition.plan)}
          >
            <Icon name={icons.x}/>
          </button>
        </li>
      }
    </ul>
  </section>
}
