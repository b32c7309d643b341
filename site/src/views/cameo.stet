import ../art/face { face }
import ../art/looks { look_of }
import ../game { Game }
import ../rules/people { Person }
import ./drawing { Shapes }

// A friend's face in a small circle, at the age that they are now.
pub view Cameo(game: Game, person: Person) {
  friend = game.life.friend(person) else return

  <svg class="cameo" class.gone={friend.is_gone} viewBox="-205 20 410 410" aria-hidden="true">
    <Shapes shapes={face(look_of(person, game.look), friend.age, :smiling)}/>
  </svg>
}

pub view Cameos(game: Game, people: [Person]) {
  <span class="cameos">
    for person in people { <Cameo game={game} person={person}/> }
  </span>
}
