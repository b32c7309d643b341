// The screen on which a life is lived.
import ../art/lines { lines_of }
import ../game { Game }
import ../session
import ./likeness { Likeness }
import ./map { FriendMap }

pub view Play(game: Game) {
  <main class="play">
    <div class="you">
      <Likeness look={game.look} age={game.life.age()} lines={lines_of(game.life.circles())}/>
    </div>
    <div class="world"><FriendMap game={game} invited={session.picked}/></div>
  </main>
}
