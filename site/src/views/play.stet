// The screen on which a life is lived.
import ../game { Game }
import ../session
import ./books { Books }
import ./desk { Desk }
import ./invitations { Invitations }
import ./map { FriendMap }
import ./mirror { Mirror }
import ./planner { PlanBar }
import ./traditions { Traditions }
import ./year { YearBar }

pub view Play(game: Game) {
  <main class="play" class.has-post={not game.life.open_invitations().is_empty()}>
    <YearBar life={game.life}/>
    <Invitations game={game}/>
    <div class="you">
      <Mirror game={game}/>
    </div>
    <div class="world"><FriendMap game={game} invited={session.draft?.invited else []}/></div>
    if session.draft is some(plan) { <PlanBar life={game.life} plan={plan}/> }
    <div class="desk" id="desk" tabindex="-1"><Desk game={game}/></div>
    <div class="habits"><Traditions game={game}/></div>
    <div class="shelf"><Books game={game}/></div>
  </main>
}
