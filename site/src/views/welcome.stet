// The first screen, where you choose a face.
import ../art/lines { lines_of }
import ../art/looks { Hair, Haircut, Look, Skin }
import ../art/shapes { rgb }
import ../session
import ../rules/creases { Circle }
import ./likeness { Likeness }

// A made-up life, to show what a face might become.
const example: List<Circle> = [
  Circle { people: [], laughs: 4000, jokes: [], creases: [1, 3, 6, 13, 17] },
  Circle { people: [], laughs: 3000, jokes: [], creases: [0, 4, 8, 18] },
  Circle { people: [], laughs: 2000, jokes: [], creases: [5, 9, 14, 19] },
  Circle { people: [], laughs: 1500, jokes: [], creases: [2, 7, 10, 12] },
  Circle { people: [], laughs: 900, jokes: [], creases: [11, 15, 16] },
]

const captions: List<Text> = [
  "The crow's feet are Ada, Dev and the goose.",
  "The smile lines are fifty years of Cleo.",
  "The forehead is every shortcut of Bashir's.",
  "The crinkles are Jun, Tess and the wrong ferry.",
  "The rest is Otto's accordion.",
]

pub view Welcome() {
  var name = ""
  var look = Look {}
  var shown = 0

  task tour_the_example {
    loop {
      await sleep(3s)
      @shown = (@shown + 1) % example.size
    }
  }

  <main class="welcome">
    <div class="pitch">
      <h1>"Laugh Lines"</h1>
      <p class="lead">
        "You are twenty, with a few acquaintances and forty free evenings a year. Spend them well. "
        "The jokes you make now can still be paying at ninety, and by then it will show."
      </p>
      if session.is_save_unreadable {
        <p class="alert warning" role="status">"The life that was saved here couldn't be read."</p>
      }
      <form on.submit={session.begin(@name, @look)}>
        <LookPicker look={edit @look}/>
        <label>"Your name, for the portrait" <input maxlength="24" value={edit @name}/></label>
        <button class="primary">"Begin at twenty"</button>
      </form>
    </div>
    <div class="faces">
      <figure>
        <Likeness look={@look} age={20} lines={[]}/>
        <figcaption>"Twenty"</figcaption>
      </figure>
      <figure>
        <Likeness
          look={@look}
          age={90}
          lines={lines_of(example)}
          mood={:laughing}
          lit_circles={[@shown]}
        />
        <figcaption>"Ninety, with luck" <small>{captions[@shown]}</small></figcaption>
      </figure>
    </div>
  </main>
}

view LookPicker(edit look: Look) {
  <div class="choices" role="group" aria-label="Skin">
    <span>"Skin"</span>
    for skin in Skin.all {
      <button
        type="button"
        class="swatch"
        aria-label={skin.title}
        aria-pressed={@look.skin == skin}
        style.background-color="{rgb(skin.hex)}"
        on.click={@look.skin = skin}
      ></button>
    }
  </div>
  <div class="choices" role="group" aria-label="Hair">
    <span>"Hair"</span>
    for hair in Hair.all {
      <button
        type="button"
        class="swatch"
        aria-label={hair.title}
        aria-pressed={@look.hair == hair}
        style.background-color="{rgb(hair.hex)}"
        on.click={@look.hair = hair}
      ></button>
    }
  </div>
  <div class="choices" role="group" aria-label="Haircut">
    <span>"Cut"</span>
    for haircut in Haircut.all {
      <button
        type="button"
        class="small"
        aria-pressed={@look.haircut == haircut}
        on.click={@look.haircut = haircut}
      >
        {haircut.title}
      </button>
    }
  </div>
}
