// The top of the page: the whole life at a glance, the instructions, and a way to start again.
import widgets/dialog
import ../rules/calendar { first_age, last_age }
import ../rules/life { Life }
import ../session
import ../wording { laughs }
import ./help { Help }

fn what_is_lost(life: Life) -> Text {
  if life.calendar.is_over() {
    return "This portrait won't be kept, unless you've saved a copy."
  }

  "You're only {life.age()}. This life, and all of its jokes, will be lost."
}

// A yes is only for the life that was asked about. If another tab has played meanwhile, the life
// is still there afterward, so this asks again.
action start_again() {
  skip if running

  var title = "Begin a new life?"
  loop {
    game = copy (session.current else return)
    is_agreed = await dialog.confirm(
      title,
      detail: what_is_lost(game.life),
      accept: "Begin again",
      is_destructive: true,
    )
    if not is_agreed { return }
    session.abandon(game)
    title = "You've played on in another tab. Still begin a new life?"
  }
}

pub view Header(life: Life) {
  var shows_help = false

  <header>
    <p class="title">"Laugh Lines"</p>
    <Lifeline life={life}/>
    <div class="buttons">
      <button class="ghost small" on.click={@shows_help = true}>"How to play"</button>
      <button class="ghost small" on.click={start_again()}>"New life"</button>
    </div>
  </header>
  if @shows_help { <Help on.close={@shows_help = false}/> }
}

const tallest_bar = 24

// A bar for each year that's been lived, as tall as its laughs.
view Lifeline(life: Life) {
  live most = life.calendar.past.map(year => year.laughs).max() else 0

  <svg
    class="lifeline"
    viewBox="-22 0 604 28"
    role="img"
    aria-label="Your laughs in each year from twenty to ninety"
  >
    <text x="-22" y="27">"{first_age}"</text>
    <text x="565" y="27">"{last_age}"</text>
    for i in 0..last_age - first_age {
      match life.calendar.past.get(i) {
        some(year) => {
          height = 2 + year.laughs * tallest_bar / max(@most, 50)
          <rect
            class="lived"
            x={i * 8}
            y={27 - height}
            width="6"
            height={height}
            rx="1"
            data-tip="At {first_age + i}: {laughs(year.laughs)}"
          />
        }
        none => <circle
          class.now={first_age + i == life.age()}
          cx={i * 8 + 3}
          cy="24"
          r={if first_age + i == life.age() { 3.5 } else { 1.5 }}
        />
      }
    }
  </svg>
}
