import ../rules/jokes { Telling }
import ../rules/life { Life }
import ../stories { story_of }
import ../wording { laughs }

const most_listed = 4

// The old jokes at one gathering, with what each of them pays.
pub view Tellings(life: Life, tellings: [Telling], heading: Str) {
  if tellings.is_empty() { return }

  <div class="tellings">
    <h3>{heading} " " <span>{laughs(tellings.sum(telling => telling.laughs))}</span></h3>
    <ul>
      for telling in tellings.first_items(most_listed) key telling.joke {
        story = story_of(life, telling.joke)
        <li data-tip={story.text}><i>{story.title}</i>" +{telling.laughs}"</li>
      }
      if tellings.size > most_listed {
        rest = tellings[most_listed..]
        <li class="muted">
          <span>"and {rest.size} more"</span>" +{rest.sum(telling => telling.laughs)}"
        </li>
      }
    </ul>
  </div>
}
