// The column beside the map, which shows whatever needs you now.
import ../game { Game }
import ../session
import ./planner { Planner }

pub view Desk(game: Game) {
  if session.draft is some(plan) { <Planner game={game} plan={plan}/> }
}
