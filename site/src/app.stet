import widgets/dialog
import widgets/tooltips
import ./session
import ./views/header { Header }
import ./views/play { Play }
import ./views/portrait { Portrait }
import ./views/welcome { Welcome }

view Page() {
  <div class="light">
    match session.current {
      none => <Welcome/>
      some(game) => {
        <Header life={game.life}/>
        if game.life.calendar.is_over() {
          <Portrait key={game.life.seed} game={game}/>
        } else {
          <Play key={game.life.seed} game={game}/>
        }
      }
    }
    <tooltips.Tooltips/>
    <dialog.ConfirmDialog/>
  </div>
}
