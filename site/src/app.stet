import widgets/tooltips
import ./session
import ./views/play { Play }
import ./views/portrait { Portrait }
import ./views/welcome { Welcome }

view Page() {
  <div class="light">
    match session.current {
      none => <Welcome/>
      some(current) if current.life.calendar.is_over() => <Portrait game={current}/>
      some(current) => <Play game={current}/>
    }
    <tooltips.Tooltips/>
  </div>
}
