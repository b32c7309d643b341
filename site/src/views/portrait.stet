// The end of a life: your face at ninety, with every crease traced to its circle.
import ../art/lines { lines_of }
import ../game { Game }
import ../keepsake { keepsake }
import ../rules/creases { Circle, marking, most_marking, part_of }
import ../rules/life { Life }
import ../rules/people { Person }
import ../stories { story_of }
import ../wording { laughs, marks, names, provenance }
import ./books { Books }
import ./cameo { Cameos }
import ./circles { CircleLabel }
import ./likeness { Likeness }
import ./spotlight { Choice, Pointing, choose_crease, choose_friend, lit_circles, toggle_circle }

fn save_copy(game: Game) {
  Files.download(Files.from_bytes("laugh-lines.svg", "image/svg+xml", keepsake(game)))
}

pub view Portrait(game: Game) {
  live circles = game.life.circles()
  live lines = lines_of(@circles)
  var is_colored = false
  var pointing = Pointing {}
  var choice = Choice {}
  live lit = lit_circles(@pointing, @choice, @lines, @circles)

  <main class="portrait">
    <div class="wall">
      <Likeness
        look={game.look}
        age={game.life.age()}
        lines={@lines}
        is_colored={@is_colored}
        lit_circles={@lit}
        on.point={@pointing.crease = value}
        on.pick={choose_crease(edit @pointing, edit @choice, @lines[value])}
      />
      <h1 class="plaque" tabindex="-1" autofocus>{game.portrait_title()}</h1>
      if not @circles.is_empty() {
        <p class="caption" role="status">
          if @pointing.line(@lines) is some(line) {
            {provenance(game.life, line.crease)}
          } else if @choice.friend is some(person) {
            {totals(person, @circles)}
          } else if not @lines.is_empty() {
            "Touch a crease to see whose it is."
          }
        </p>
      }
      <div class="row">
        if not @circles.is_empty() {
          <select
            aria-label="Pick a friend"
            value={@choice.friend?.name else ""}
            on.change={choose_friend(edit @pointing, edit @choice, Person.from_name(value))}
          >
            <option value="">"Pick a friend"</option>
            for person in Person.all.sorted_by(person => person.first_name) {
              if not @circles.any(circle => circle.people.has(person)) { continue }
              <option value={person.name}>{person.first_name}</option>
            }
          </select>
        }
        if not @lines.is_empty() {
          <label>
            <input type="checkbox" role="switch" checked={edit @is_colored}/>"Color every circle"
          </label>
        }
        <button on.click={save_copy(game)}>"Save the portrait"</button>
      </div>
    </div>
    <div class="account">
      <Tally life={game.life}/>
      <ul class="rows" aria-label="The circles on your face">
        for i in marking(@circles) {
          <li class.open={@choice.circle == i}>
            <button
              class="plain entry"
              aria-expanded={@choice.circle == i}
              on.pointerenter={@pointing.row = i}
              on.pointerleave={@pointing.row = none}
              on.click={toggle_circle(edit @pointing, edit @choice, i)}
            >
              <CircleLabel circle={@circles[i]} circles={@circles}/>
              <Cameos game={game} people={@circles[i].people}/>
            </button>
            if @choice.circle == i { <Memories life={game.life} circle={@circles[i]}/> }
          </li>
        }
      </ul>
    </div>
  </main>
  <div class="shelf"><Books game={game}/></div>
}

fn totals(person: Person, circles: [Circle]) -> Text {
  part = part_of(person, circles)
  spread = part.circles.size.with_noun("circle", "circles")
  "{person.first_name}: {laughs(part.laughs)} and {part.creases.with_noun("crease", "creases")}, in {spread}."
}

fn epitaph(life: Life) -> Text {
  culprits = most_marking(life.friends.map(friend => friend.person), life.circles())
  if culprits.is_empty() {
    return "Not a line on it. People ask what your secret is, and you don't like to say."
  }

  "You earned every line of it, and nobody did more of the damage than {names(culprits)}."
}

view Tally(life: Life) {
  <p class="epitaph">{epitaph(life)}</p>
  <dl class="tally">
    <div><dt>"Laughs"</dt><dd>{life.book.laughs().with_commas()}</dd></div>
    <div><dt>"Running jokes"</dt><dd>{life.book.jokes.size}</dd></div>
    <div><dt>"Creases"</dt><dd>{life.creases.size}</dd></div>
    <div>
      <dt>"Evenings unspent"</dt>
      <dd>{life.calendar.past.sum(year => year.unspent()).with_commas()}</dd>
    </div>
  </dl>
}

view Memories(life: Life, circle: Circle) {
  <div class="memories">
    <p class="hint marks">{marks(life, circle)}</p>
    for i in circle.jokes.sorted_by(i => -life.book.jokes[i].laughs) {
      (joke, story) = (life.book.jokes[i], story_of(life, i))
      <p class="memory">
        <i>{story.title}</i>
        " {story.text} "
        <small>
          "Began at {joke.born}, and retold {joke.retellings.with_noun("time", "times")}, for {laughs(joke.laughs)} in all."
        </small>
      </p>
    }
  </div>
}
