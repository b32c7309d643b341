// What happened while the years turned.
import ../art/lines { feature_of }
import ../game { Game }
import ../news { aside, headline, outcome, subject, worth_telling }
import ../rules/calendar { PastYear, first_age }
import ../rules/life { Entry }
import ../stories { story_of }
import ../wording { credit, evenings, laughs, years }
import ./cameo { Cameo }

fn summary(passed: [PastYear]) -> Text {
  gatherings = passed.sum(year => year.gatherings)
  unspent = passed.sum(year => year.unspent())
  seen = if gatherings == 0 {
    "You saw nobody."
  } else {
    "{gatherings.with_noun("gathering", "gatherings")} and {laughs(passed.sum(year => year.laughs))}."
  }

  if unspent == 0 {
    "{seen} Not an evening wasted."
  } else {
    "{seen} {evenings(unspent)} slipped away."
  }
}

// `since` is the age at which the first of these years was lived.
pub view Recap(game: Game, since: Int) {
  live passed = game.life.calendar.past[since - first_age..].list()

  <section class="note recap" aria-live="polite">
    <h2>
      if @passed.size == 1 { "A year goes by" } else { "{years(@passed.size)} go by" }
    </h2>
    <p class="summary">{summary(@passed)}</p>
    <ul class="rows">
      for i, invitation in game.life.invitations key i {
        if not (since <= invitation.age < game.life.age()) { continue }
        <li class="entry outcome">
          <Cameo game={game} person={invitation.host.person}/>
          <span>{outcome(invitation, game.life.age())}</span>
        </li>
      }
      for i, entry in worth_telling(game.life.chronicle) key i {
        if entry.age > since { <NewsItem game={game} entry={entry}/> }
      }
      for i, joke in game.life.book.jokes key i {
        if not (since <= joke.born < game.life.age()) { continue }
        story = story_of(game.life, i)
        <li class="entry joke">
          <span>"New joke: " <i>{story.title}</i> " " <small>{story.text}</small></span>
        </li>
      }
      for i, crease in game.life.creases key i {
        if not (since <= crease.age < game.life.age()) { continue }
        <li class="entry wrinkle">
          <span>"{feature_of(i).title}, {credit(game.life, crease)}."</span>
        </li>
      }
    </ul>
  </section>
}

pub view NewsItem(game: Game, entry: Entry) {
  <li class="entry news" class.momentous={entry.news.is_momentous()}>
    <Cameo game={game} person={subject(entry.news)}/>
    <span>{headline(entry.news)} " " <small>{aside(entry.news, game.life)}</small></span>
  </li>
}
