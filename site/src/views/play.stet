// The screen on which a life is lived.
import ../art/lines { lines_of }
import ../game { Game }
import ./likeness { Likeness }

pub view Play(game: Game) {
  <main>
    <Likeness look={game.look} age={game.life.age()} lines={lines_of(game.life.circles())}/>
  </main>
}
