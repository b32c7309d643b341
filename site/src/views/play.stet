// The screen on which a life is lived.
import ../art/lines { lines_of }
import ../game { Game }
import ../session
import ./desk { Desk }
import ./likeness { Likeness }
import ./map { FriendMap }
import ./traditions { Traditions }
import ./year { YearBar }

pub view Play(game: Game) {
  <main class="play">
    <YearBar life={game.life}/>
    <div class="you">
      <Likeness look={game.look} age={game.life.age()} lines={lines_of(game.life.circles())}/>
    </div>
    <div class="world">
      <FriendMap game={game} invited={session.draft?.invited else []}/><Traditions game={game}/>
    </div>
    <div class="desk" id="desk" tabindex="-1"><Desk game={game}/></div>
  </main>
}
