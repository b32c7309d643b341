// The column beside the map, which shows whatever needs you now.
import ../game { Game }
import ../rules/calendar { first_age }
import ../session
import ./crossroads { Decision }
import ./help { FirstSteps }
import ./ideas { Ideas }
import ./planner { Planner }
import ./recap { Recap }
import ./scene { Scene }

pub view Desk(game: Game) {
  live age = game.life.age()

  if game.life.crossroads() is some(crossroads) {
    <Decision life={game.life} crossroads={crossroads}/>
  }
  if session.draft is some(plan) {
    <Planner game={game} plan={plan}/>
  } else if session.scene is some(gathering) {
    <Scene game={game} gathering={gathering}/>
  } else {
    // The news leads until you've done something with the new year.
    if @age > first_age and game.life.calendar.this_year.is_empty() {
      <Recap key={@age} game={game} since={min(session.passed_from else @age, @age - 1)}/>
    }
    if game.life.crossroads() is none { <Ideas game={game}/> }
    if game.life.traditions.is_empty() and @age < first_age + 3 { <FirstSteps/> }
  }
}
