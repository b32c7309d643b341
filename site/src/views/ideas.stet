import ../game { Game }
import ../rules/ideas { Idea, ideas_for }
import ../rules/life { Life }
import ../session
import ../wording { evenings, gathering_title, laughs, years }
import ./cameo { Cameos }

fn why(idea: Idea, life: Life) -> Text {
  match idea.reason {
    :never_met => "They've never met"
    :ripe_jokes(count) => "{laughs(count)} waiting"
    :close_enough => "You're close enough to travel"
    :neglected => {
      unseen = life.friend(idea.plan.invited[0])?.years_unseen else 0
      if unseen >= 2 { "It's been {years(unseen)}" } else { "Not seen yet this year" }
    }
  }
}

pub view Ideas(game: Game) {
  live ideas = ideas_for(game.life)

  <section class="note ideas">
    <h2>"Who will you see?"</h2>
    if @ideas.is_empty() {
      <p class="hint">"Nothing comes to mind. Pick friends yourself, or end the year."</p>
    } else {
      <p class="hint">"Pick up to five friends, or try one of these."</p>
    }
    <ul class="rows">
      for idea in @ideas key idea.plan {
        <li>
          <button class="plain entry" on.click={session.propose(idea.plan)}>
            <Cameos game={game} people={idea.plan.invited}/>
            <span>
              "{gathering_title(idea.plan, idea.plan.invited)} "
              <small>
                "{why(idea, game.life)} · {evenings(game.life.outlook(idea.plan).bill.total())}"
              </small>
            </span>
          </button>
        </li>
      }
    </ul>
  </section>
}
