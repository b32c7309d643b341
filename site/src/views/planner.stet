// The plan that you're drafting: who would come, what it would cost, and what you'd laugh at.
import ../game { Game }
import ../rules/life { Life }
import ../rules/plan { Occasion, Plan, your_occasions }
import ../session
import ../wording { evenings, gathering_title }
import ./forecast { Clash, Guests, Hitch, Prospects }

pub view Planner(game: Game, plan: Plan) {
  live outlook = game.life.outlook(plan)

  <article class="note planner" id="planner" tabindex="-1">
    <h2>{gathering_title(plan, plan.invited)}</h2>
    <Occasions chosen={plan.occasion}/>
    <Guests game={game} plan={plan}/>
    if @outlook.obstacle is none | some(:too_dear) {
      <Prospects life={game.life} plan={plan} outlook={@outlook}/>
    }
    <Hitch life={game.life} outlook={@outlook}/>
    <Clash life={game.life} plan={plan}/>
    <footer>
      <button
        class="primary"
        disabled={@outlook.obstacle is not none}
        on.click={session.gather(plan)}
      >
        if @outlook.obstacle is none {
          "Spend {evenings(@outlook.bill.total())}"
        } else {
          "Not this time"
        }
      </button>
      <button class="ghost" on.click={session.clear_desk()}>"Never mind"</button>
    </footer>
  </article>
}

fn show_planner() {
  Window.focus("planner")
  Window.scroll_to("planner")
}

// On a narrow screen the planner is below the friends, and may be out of sight. So this stays at
// the foot of the window.
pub view PlanBar(life: Life, plan: Plan) {
  live outlook = life.outlook(plan)

  <div class="plan-bar">
    <b role="status">
      if @outlook.obstacle is none { {evenings(@outlook.bill.total())} } else { "Can't be held" }
    </b>
    <button on.click={show_planner()}>"See the plan"</button>
  </div>
}

table label(occasion: Occasion) -> Str {
  :visit        => "Visit"
  :introduction => "Introduction"
  :trip         => "Trip"
  else          => panic("only your own occasions are planned")
}

table advice(occasion: Occasion) -> Str {
  :visit        => "The cheapest way to keep a friend, and a joke, going."
  :introduction => "Some of them have never met. That always starts a joke."
  :trip         => "For close friends. A joke born on a trip pays double for life."
  else          => panic("only your own occasions are planned")
}

// Whether it's an introduction follows from who is asked, so only the other two can be chosen.
view Occasions(chosen: Occasion) {
  <div class="segmented" role="group" aria-label="Occasion">
    for occasion in your_occasions {
      <button
        aria-pressed={occasion == chosen}
        disabled={(occasion == :introduction) != (chosen == :introduction)}
        on.click={session.prefer(occasion)}
      >
        {label(occasion)}
      </button>
    }
  </div>
  <p class="hint">{advice(chosen)}</p>
}
