// The choices in your own life.
import ../rules/crossroads {
  Crossroads, child_grown_at, city, city_job_years, promotion_years, retirement_town,
}
import ../rules/fate { childhood_years }
import ../rules/life { Life }
import ../session
import ../wording { names }

data Question { title: Text, gain: Text, cost: Text, yes: Text, no: Text }

fn question(crossroads: Crossroads, life: Life) -> Question {
  match crossroads {
    :city_job => Question {
      title: "A job in {city.title}",
      gain: "You'd move there, and meet two new people.",
      cost: "Every gathering would take an extra evening for {city_job_years} years.",
      yes: "Take the job",
      no: "Stay where you are",
    }
    :child => Question {
      title: "A child of your own?",
      gain: "When you're {child_grown_at}, you'd have one more person to laugh with, for the rest of your life.",
      cost: "Every gathering would take an extra evening for {childhood_years} years.",
      yes: "Have a child",
      no: "That's not for me",
    }
    :promotion => Question {
      title: "A promotion",
      gain: "You could afford the fast train, so every journey would be an evening shorter, for good.",
      cost: "Every gathering would take an extra evening for {promotion_years} years.",
      yes: "Accept it",
      no: "Keep your evenings",
    }
    :retirement => retiring(life)
  }
}

fn retiring(life: Life) -> Question {
  town = retirement_town(life.you, life.friends)
  living = life.friends.filter(friend => not friend.is_gone)
  there = living.filter(friend => friend.town == town).map(friend => friend.person)
  here = living.filter(friend => friend.town == life.you.town).map(friend => friend.person)
  Question {
    title: "Retire to {town.title}?",
    gain: if there.is_empty() {
      "You know nobody there, but it would be a change."
    } else {
      "You'd be near {names(there)}."
    },
    cost: if here.is_empty() {
      "You'd be leaving nobody behind."
    } else {
      "You'd be leaving {names(here)}."
    },
    yes: "Move to {town.title}",
    no: "Stay in {life.you.town.title}",
  }
}

pub view Decision(life: Life, crossroads: Crossroads) {
  live asked = question(crossroads, life)

  <article class="note decision" tabindex="-1" autofocus>
    <h2>{@asked.title}</h2>
    <p>"{@asked.gain} {@asked.cost}"</p>
    <footer>
      <button on.click={session.choose(crossroads, true)}>{@asked.yes}</button>
      <button on.click={session.choose(crossroads, false)}>{@asked.no}</button>
    </footer>
  </article>
}
