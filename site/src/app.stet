import ./game
import ./views/play { Play }
import ./views/welcome { Welcome }

view Page() {
  <div class="light">
    match game.current {
      none => <Welcome/>
      some(current) => <Play game={current}/>
    }
  </div>
}
