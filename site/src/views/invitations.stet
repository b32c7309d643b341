// The invitations that are open: who would come, what going costs, and what missing it does.
import ../game { Game }
import ../rules/invitations { Invitation }
import ../rules/life { Life }
import ../session
import ../wording { evenings, invitation_title, listed, names }
import ./cameo { Cameo }
import ./double_click
import ./forecast { Clash, Guests, Hitch, Prospects }

pub view Invitations(game: Game) {
  live open = game.life.open_invitations()

  if @open.is_empty() { return }
  <section class="invitations" id="invitations" aria-label="Invitations" tabindex="-1">
    for invitation in @open key invitation.host { <Card game={game} invitation={invitation}/> }
  </section>
}

fn summons(invitation: Invitation) -> Text {
  host = invitation.host
  if invitation.occasion == :funeral {
    "{host.person.first_name} has died, at {host.age}. You're asked to say goodbye in {host.town.title}."
  } else {
    "You're invited to {host.town.title}, this year only."
  }
}

fn if_missed(life: Life, invitation: Invitation) -> Text {
  expecting = invitation.expecting_you()
  if expecting.is_empty() { return "If you don't go, nobody will hold it against you." }

  cost = if life.cost_of_missing(invitation) is some(losses) {
    amounts = losses.map(((person, loss)) => "{loss} with {person.first_name}")
    "Missing it costs a quarter of their fondness: {listed(amounts)}."
  } else {
    "Missing it costs {names(expecting)} a quarter of their fondness."
  }

  is_shared = life.open_invitations().any(other => {
    other != invitation and expecting.any(person => other.expecting_you().has(person))
  })

  if is_shared { "{cost} Nobody loses that twice in a year." } else { cost }
}

view Card(game: Game, invitation: Invitation) {
  live plan = invitation.plan()
  live outlook = game.life.outlook(@plan)
  live title = invitation_title(invitation)

  <article
    class="note invitation"
    class.quiet={invitation.occasion == :funeral}
    aria-label={@title}
  >
    <div class="heading">
      <Cameo game={game} person={invitation.host.person}/>
      <div><h2>{@title}</h2><p class="hint">{summons(invitation)}</p></div>
    </div>
    <div class="who">
      <Guests game={game} plan={@plan}/>
      if @outlook.guests.is_empty() and invitation.occasion == :funeral {
        <p>"You'd be going alone."</p>
      }
    </div>
    <div class="what"><Prospects life={game.life} plan={@plan} outlook={@outlook}/></div>
    <div class="reply">
      <p class="if-missed">{if_missed(game.life, invitation)}</p>
      <Hitch life={game.life} outlook={@outlook}/>
      <Clash life={game.life} plan={@plan}/>
      // The next invitation's button may take this one's place in the middle of a double click.
      <button
        disabled={@outlook.obstacle is not none}
        on.click={if double_click.should_count(event) { session.gather(@plan) }}
      >
        "Go, for {evenings(@outlook.bill.total())}"
      </button>
    </div>
  </article>
}
