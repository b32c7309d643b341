// This year's gatherings, and the news and laughs of all the years before.
import ../game { Game }
import ../news { headline, outcome, worth_telling }
import ../rules/calendar { first_age }
import ../session
import ../stories { story_of }
import ../wording { evenings, gathering_title, laughs }
import ./cameo { Cameos }

pub view Diary(game: Game) {
  live news = worth_telling(game.life.chronicle)

  <dl class="diary">
    for age in reverse first_age..=game.life.age() {
      headlines = @news.filter(entry => entry.age == age).map(entry => headline(entry.news))
      days = game.life.invitations.filter(invitation => invitation.age == age)
      has_news = not headlines.is_empty() or not days.is_empty()
      has_gatherings = age == game.life.age() and not game.life.calendar.this_year.is_empty()
      laughed = game.life.calendar.past.get(age - first_age)?.laughs else 0
      if not has_news and laughed == 0 and not has_gatherings and age != first_age { continue }
      <dt>"{age}"</dt>
      <dd>
        if age == first_age {
          <p>"You have a few acquaintances, and all the time in the world."</p>
        }
        if has_news {
          <p>
            {headlines.join(" ")}
            for day in days key day.host {
              " {outcome(day, game.life.age())}"
              if day.attendance?.eulogy is some(joke) {
                " Your eulogy: " <i>{story_of(game.life, joke).title}</i> "."
              }
            }
          </p>
        }
        if laughed > 0 { <p class="hint laughs">{laughs(laughed)}</p> }
        if has_gatherings { <ThisYear game={game}/> }
      </dd>
    }
  </dl>
}

view ThisYear(game: Game) {
  <ul class="rows">
    for i, gathering in game.life.calendar.this_year key i {
      <li>
        <button class="plain entry" on.click={session.look_back(gathering)}>
          <Cameos game={game} people={gathering.guests}/>
          <span>
            "{gathering_title(gathering.plan, gathering.guests)} "
            <small>"{evenings(gathering.evenings)} · {laughs(gathering.laughs())}"</small>
          </span>
        </button>
      </li>
    }
  </ul>
}
