import ../rules/jokes { Telling }
import ../rules/life { Life }
import ../stories { story_of }
import ../wording { laughs }

const most_listed = 4

// The old jokes at one gathering, with the eulogy set apart from the others.
pub data Retold { eulogy: Telling?, others: List<Telling> }

// `eulogy` is a position in the book.
pub fn set_apart(tellings: [Telling], eulogy: Int?) -> Retold {
  Retold {
    eulogy: tellings.first_where(telling => eulogy == telling.joke),
    others: tellings.filter(telling => eulogy != telling.joke),
  }
}

// Lists old jokes, with what each of them pays. A eulogy leads the list, so it's named however
// little it pays.
pub view Tellings(life: Life, tellings: [Telling], heading: Str, eulogy: Int? = none) {
  if tellings.is_empty() { return }

  retold = set_apart(tellings, eulogy)

  <div class="tellings">
    <h3>{heading} " " <span>{laughs(tellings.sum(telling => telling.laughs))}</span></h3>
    <ul>
      if retold.eulogy is some(telling) {
        story = story_of(life, telling.joke)
        <li class="eulogy" data-tip={story.text}>
          <span><b>"Your eulogy: "</b><i>{story.title}</i></span>" +{telling.laughs}"
        </li>
      }
      for telling in retold.others.first_items(most_listed) key telling.joke {
        story = story_of(life, telling.joke)
        <li data-tip={story.text}><i>{story.title}</i>" +{telling.laughs}"</li>
      }
      if retold.others.size > most_listed {
        rest = retold.others[most_listed..]
        <li class="muted">
          <span>"and {rest.size} more"</span>" +{rest.sum(telling => telling.laughs)}"
        </li>
      }
    </ul>
  </div>
}
