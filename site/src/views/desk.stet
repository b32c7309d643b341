// The column beside the map, which shows whatever needs you now.
import ../game { Game }
import ../session
import ./ideas { Ideas }
import ./planner { Planner }
import ./scene { Scene }

pub view Desk(game: Game) {
  if session.draft is some(plan) {
    <Planner game={game} plan={plan}/>
  } else if session.scene is some(gathering) {
    <Scene game={game} gathering={gathering}/>
  } else {
    <Ideas game={game}/>
  }
}
