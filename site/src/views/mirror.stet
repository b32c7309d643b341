// Your face as it is now, and whom it's owed to.
import ../art/lines { lines_of }
import ../game { Game }
import ../rules/creases { laughs_for, marking, max_creases }
import ../rules/life { Life }
import ../session
import ../wording { laughs, marks, provenance }
import ./circles { CircleLabel }
import ./likeness { Likeness }
import ./scene { mood_at }
import ./spotlight { Choice, Pointing, lit_circles }

fn outlook(life: Life) -> Text {
  count = life.creases.size
  if count == max_creases {
    return "There's no room for another crease. They can only deepen."
  }

  "{(laughs_for(count + 1) - life.book.laughs()).with_commas()} more to your {if count == 0 { "first" } else { "next" }} crease."
}

pub view Mirror(game: Game) {
  live circles = game.life.circles()
  live lines = lines_of(@circles)
  var pointing = Pointing {}
  live lit = lit_circles(@pointing, Choice {}, @lines, @circles)

  // No circle opens here, so it's reaching a row that takes the light from a tapped crease.
  fn reach_row(circle: Int) { @pointing = Pointing { row: circle } }

  <section class="mirror" aria-label="The mirror">
    <Likeness
      look={game.look}
      age={game.life.age()}
      lines={@lines}
      mood={if session.scene is some(held) { mood_at(held.plan.occasion) } else { :smiling }}
      lit_circles={@lit}
      on.point={@pointing.crease = value}
      on.pick={@pointing.crease = value}
    />
    <div class="tally">
      <h2>{laughs(game.life.book.laughs())}</h2>
      <p class="hint">
        if @pointing.line(@lines) is some(line) {
          {provenance(game.life, line.crease)}
        } else {
          {outlook(game.life)}
        }
      </p>
    </div>
    <ul class="rows" aria-label="The circles on your face">
      for i in marking(@circles) {
        plan = game.life.plan_with(@circles[i].people, :visit)
        <li on.pointerenter={reach_row(i)} on.pointerleave={@pointing.row = none}>
          // A circle that has died can't be invited, but still takes the focus, to show its
          // creases.
          <button
            class="plain entry"
            aria-disabled={plan.invited.is_empty()}
            data-tip={marks(game.life, @circles[i])}
            data-tip-side="right"
            on.focus={reach_row(i)}
            on.blur={@pointing.row = none}
            on.click={if not plan.invited.is_empty() { session.propose(plan) }}
          >
            <CircleLabel circle={@circles[i]} circles={@circles}/>
          </button>
        </li>
      }
    </ul>
  </section>
}
