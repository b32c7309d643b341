import widgets/dialog
import widgets/tooltips
import ./rules/calendar { Calendar }
import ./rules/friend { Friend }
import ./rules/jokes { JokeBook }
import ./rules/life { Life }
import ./session
import ./views/header { Header }
import ./views/play { Play }
import ./views/portrait { Portrait }
import ./views/welcome { Welcome }

// Only a gathering tells a joke, starts one, or spends anyone's evenings.
claim never uses JokeBook.retell except [Life.gather]
claim never uses JokeBook.coin except [Life.gather]
claim never uses Calendar.spend except [Life.gather]
claim never uses Friend.attend except [Life.gather]

// The saved life is only written in one place, and is only given up once you've said so.
claim never uses Storage.set except [session.change_game]
claim before session.abandon(_) { dialog.confirm returned true }

view Page() {
  <div class="light">
    match session.current {
      none => <Welcome/>
      some(game) => {
        <Header life={game.life}/>
        if game.life.calendar.is_over() {
          <Portrait key={game.life.seed} game={game}/>
        } else {
          <Play key={game.life.seed} game={game}/>
        }
      }
    }
    <tooltips.Tooltips/>
    <dialog.ConfirmDialog/>
  </div>
}
