import widgets/tooltips
import ./session
import ./views/play { Play }
import ./views/welcome { Welcome }

view Page() {
  <div class="light">
    match session.current {
      none => <Welcome/>
      some(current) => <Play game={current}/>
    }
    <tooltips.Tooltips/>
  </div>
}
