// How a gathering went.
import ../art/face { Mood, face }
import ../art/looks { Look, look_of }
import ../game { Game }
import ../rules/calendar { Gathering }
import ../rules/jokes { Telling }
import ../rules/life { Life }
import ../rules/people { Person }
import ../rules/plan { Occasion }
import ../rules/traditions { repeat_of }
import ../session
import ../stories { story_of }
import ../wording { gathering_title, laughs, names }
import ./drawing { Shapes }
import ./tellings { Tellings, set_apart }

pub view Scene(game: Game, gathering: Gathering) {
  live is_tradition = game.life.has_tradition(repeat_of(gathering))
  live retold = set_apart(gathering.retold, gathering.eulogy)

  <article class="note scene">
    <Picture game={game} occasion={gathering.plan.occasion} guests={gathering.guests}/>
    <h2>{gathering_title(gathering.plan, gathering.guests)}</h2>
    if gathering.plan.mourned() is some(person) {
      <p class="story farewell">{farewell(person, gathering)}</p>
    }
    if @retold.eulogy is some(telling) {
      <JokeInFull class="eulogy" life={game.life} telling={telling} heading="Your eulogy"/>
    }
    if gathering.new_joke is some(telling) {
      <JokeInFull class="new-joke" life={game.life} telling={telling} heading="A new running joke">
        <p class="hint">"It's yours, with {names(gathering.guests)}."</p>
      </JokeInFull>
    }
    <Tellings life={game.life} tellings={@retold.others} heading="Told again"/>
    if @retold.eulogy is not none and not @retold.others.is_empty() {
      <p class="hint total">"{laughs(gathering.laughs())} in all"</p>
    }
    if gathering.plan.occasion is :introduction | :wedding | :birthday {
      <Impressions game={game} guests={gathering.guests}/>
    }
    <footer>
      if not gathering.plan.occasion.has_host {
        <label>
          <input
            type="checkbox"
            checked={@is_tradition}
            on.change={session.set_tradition(gathering, checked)}
          />
          if gathering.plan.occasion == :trip { "Go every year" } else { "Meet every year" }
        </label>
      }
      <button on.click={session.clear_desk()}>"Good night"</button>
    </footer>
  </article>
}

// A joke with its whole story, where other jokes only get their titles.
view JokeInFull(life: Life, telling: Telling, heading: Str, children: view(), ...div) {
  story = story_of(life, telling.joke)

  <div class="in-full" ...>
    <h3>"{heading} " <span>{laughs(telling.laughs)}</span></h3>
    <p class="title">{story.title}</p>
    <p class="story">{story.text}</p>
    children()
  </div>
}

fn farewell(person: Person, funeral: Gathering) -> Text {
  name = person.first_name
  if funeral.guests.is_empty() {
    return "You go by yourself, and stay a while after the others have left, thinking of {name}."
  }

  standing = "You stand with {names(funeral.guests)}, and say goodbye to {name}."
  if funeral.eulogy is not none { return "{standing} Then it's your turn to speak." }
  if funeral.retold.is_empty() { return "{standing} Nothing more needs saying." }
  "{standing} On the slow walk back, somebody says, “Do you remember…”"
}

pub fn mood_at(occasion: Occasion) -> Mood {
  if occasion == :funeral { :quiet } else { :laughing }
}

// Says which of the guests get on especially well or badly.
view Impressions(game: Game, guests: [Person]) {
  for i, person in guests key person {
    friend = game.life.friend(person) else continue
    for other in guests[i + 1..] {
      match friend.feelings.get(other) {
        some(:adores) => <p class="impression">"{names([person, other])} adore each other."</p>
        some(:avoids) => <p class="impression">"{names([person, other])} don't get on."</p>
        some(:likes) | none => {}
      }
    }
  }
}

fn seat_x(seat: Int, guests: Size) -> Int {
  spacing = min(76, 336 / (guests + 1))
  seat * spacing - guests * spacing / 2
}

view Picture(game: Game, occasion: Occasion, guests: [Person]) {
  mood = mood_at(occasion)

  <svg class="picture picture-{occasion.name}" viewBox="-180 0 360 150" aria-hidden="true">
    <Backdrop occasion={occasion}/>
    <Figure look={game.look} age={game.life.age()} mood={mood} seat={0} guests={guests.size}/>
    for i, guest in guests key guest {
      friend = game.life.friend(guest) else continue
      <Figure
        look={look_of(guest, game.look)}
        age={friend.age}
        mood={mood}
        seat={i + 1}
        guests={guests.size}
      />
    }
    <rect class="ledge" x="-180" y="130" width="360" height="20"/>
    for seat in 0..=guests.size {
      x = seat_x(seat, guests.size) + 14
      if occasion == :funeral {
        <path class="lily" d="M{x} 140l-22 2l22-4q6-9 12-6l-3 5l4 5q-7 3-13-2z"/>
      } else {
        <path class="cup" d="M{x} 122h11l-2 16h-7z"/>
      }
    }
  </svg>
}

view Figure(look: Look, age: Int, mood: Mood, seat: Int, guests: Size) {
  <g transform="translate({seat_x(seat, guests)} 38) scale(0.205)">
    <g class.laugher={mood == :laughing} style.animation-delay="{seat * 130}ms">
      <Shapes shapes={face(look, age, mood)}/>
    </g>
  </g>
}

view Backdrop(occasion: Occasion) {
  match occasion {
    :visit => {
      <path
        class="window"
        d="M-165 14h62v70h-62zM103 14h62v70h-62zM-134 14v70M134 14v70M-165 48h62M103 48h62"
      />
      <path class="moon" d="M152 22a9 9 0 1 0 7 14a8 8 0 0 1-7-14z"/>
      <path class="lamplight" d="M-16 24h32l90 110h-212z"/>
      <path class="lamp" d="M-1 0h2v9q17 2 19 16h-40q2-14 19-16z"/>
    }
    :introduction => {
      <path class="string" d="M-180 10q90 34 180 0q90 34 180 0"/>
      for i in 0..12 {
        along = i % 6 * 30 + 15
        <circle class="bulb" cx={i * 30 - 165} cy={15 + along * (180 - along) / 476} r="4.5"/>
      }
    }
    :trip => {
      <circle class="sun" cx="120" cy="62" r="30"/>
      <path class="far-hills" d="M-180 90l55-58 42 40 40-26 70 48 60-20 93 18v58h-360z"/>
      <path class="lake" d="M-180 100h360v50h-360z"/>
    }
    :wedding => {
      path = "M-165 150V90C-165 0-90 14 0 14S165 0 165 90v60"
      <path class="arch" d={path}/>
      <path class="blossom" d={path}/>
    }
    :birthday => {
      for i in 0..9 {
        (x, y) = (i * 40 - 160, 18 + i * 7 % 3 * 7)
        <path class="string" d="M{x} {y}q-6 40 0 80"/>
        <ellipse cx={x} cy={y} rx="11" ry="14" fill="hsl({i * 130} 80% 72%)"/>
      }
    }
    :funeral => {
      <path class="lawn" d="M-180 108q90-26 180-8t180-12v62h-360z"/>
      <path class="cypress" d="M-158 112q-20-40 0-96q20 56 0 96zM158 100q-18-36 0-80q18 44 0 80z"/>
    }
  }
}
