// This year's forty evenings, drawn as candles, and the buttons that end the year.
import ../rules/calendar { evenings_a_year }
import ../rules/invitations { Invitation }
import ../rules/life { Life }
import ../rules/plan { Plan }
import ../session
import ../wording { evenings, invitation_title, listed }
import ./double_click

type Candle = spent | planned | free | pencilled

// From the left come the spent evenings and those that the draft would take. Traditions take theirs
// from the right.
fn candle_at(position: Int, spent: Int, planned: Int, pencilled: Int) -> Candle {
  if position < spent { return :spent }
  if position < spent + planned { return :planned }
  if position < evenings_a_year - pencilled { :free } else { :pencilled }
}

fn evenings_planned(life: Life, draft: Plan?) -> Int {
  outlook = life.outlook(draft else return 0)
  if outlook.obstacle is none { outlook.bill.total() } else { 0 }
}

fn press(click: PointerEvent, years: Int) {
  if double_click.should_count(click) { session.pass_years(years) }
}

// The bar stays on the screen, so this has to be short.
fn reminder(open: [Invitation]) -> Text {
  titles = open.map(invitation_title)
  if titles.size > 2 { "{titles[0]} and {titles.size - 1} more" } else { listed(titles) }
}

pub view YearBar(life: Life) {
  live left = life.calendar.evenings_left()
  live planned = evenings_planned(life, session.draft)
  live pencilled = life.pencilled_in().sum(gathering => gathering.evenings)
  live is_waiting = life.crossroads() is not none
  live open = life.open_invitations()

  <section class="year" aria-label="This year">
    <h2 class="age"><small>"Age "</small>"{life.age()}"</h2>
    <div class="evenings">
      <svg viewBox="0 0 {evenings_a_year * 18} 36" aria-hidden="true">
        for i in 0..evenings_a_year {
          candle = candle_at(i, evenings_a_year - @left, @planned, @pencilled)
          <g class="candle candle-{candle.name}" transform="translate({i * 18 + 9} 36)">
            <rect class="wax" x="-3.5" y="-19" width="7" height="19" rx="1.5"/>
            <path
              class="flame"
              d="M0-35C5-28 5-21 0-21S-5-28 0-35z"
              style.animation-delay="{i * 7 % 11 * -170}ms"
            />
          </g>
        }
      </svg>
      <p role="status">
        <b>"{evenings(@left)} left"</b>
        if @pencilled > 0 {
          <span class="pencilled">", of which traditions will take {@pencilled}"</span>
        }
        if @left > @pencilled {
          <span class="wide-only">". Any you don't spend are gone."</span>
        }
      </p>
    </div>
    <div class="turn">
      <button class="next" disabled={@is_waiting} on.click={press(event, 1)}>"End the year"</button>
      <button
        disabled={@is_waiting}
        data-tip="Keeps your traditions for up to five years. It stops early if you're needed."
        on.click={press(event, 5)}
      >
        "Drift on"
      </button>
    </div>
    if not @open.is_empty() {
      <p class="reminder" role="status">"Still open: {reminder(@open)}"</p>
    }
  </section>
}
