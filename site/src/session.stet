// The game that's being played, which is saved in the browser after every move.
import json { Json }
import storage
import ./art/looks { Look }
import ./game { Game }
import ./rules/calendar { Gathering }
import ./rules/crossroads { Crossroads }
import ./rules/life { Life }
import ./rules/people { Person }
import ./rules/plan { Occasion, Plan }
import ./rules/traditions { repeat_of }

data Save is Json { game: Game? = none }

live save = storage.slot("laugh-lines", Save {}, on.outside_change: forget())

pub live current: Game? = @save.value.game

pub live is_save_unreadable = @save.is_unreadable

// What's on the desk beside the map. None of it is saved.
var picked: List<Person> = []
var preferred = Occasion.visit
pub var scene: Gathering? = none

// The age from which the years were last passed, which is where the recap starts.
pub var passed_from: Int? = none

// The plan that's in the planner, if anyone has been picked.
pub live draft: Plan? = if @current is some(game) and not @picked.is_empty() {
  game.life.plan_with(@picked, @preferred)
} else {
  none
}

pub fn clear_desk() {
  @picked = []
  @preferred = :visit
  @scene = none
}

// Drops all that was about the life as it stood before.
fn forget() {
  clear_desk()
  @passed_from = none
}

// Changes the save only if it still holds the game that the player saw. If another tab has saved
// since, this returns none, and the page catches up with that tab.
fn change_game<R: Owned, E>(seen: Game?, change: pure fn(edit Game?) -> R fails E) -> R? fails E {
  @save.change(saved => if saved.game == seen { some(change(edit saved.game)) } else { none })
}

fn change_life<R: Owned, E>(change: pure fn(edit Life) -> R fails E) -> R? fails E {
  try change_game(@current, saved => {
    if edit saved is some(game) { some(change(edit game.life)) } else { none }
  })
}

pub fn begin(name: Str, look: Look) {
  game = Game { name: name.trim(), look, life: Life(u32(Random.below(1_000_000_000))) }
  _ = change_game(none, saved => saved = game)
  forget()
}

// Gives up this game, unless it has changed since the player was asked.
pub fn abandon(game: Game) {
  _ = change_game(copy game, saved => saved = none)
  forget()
}

pub fn toggle(person: Person) {
  @scene = none
  if @picked.has(person) { @picked.retain(other => other != person) } else { @picked.push(person) }
}

// Opens the planner with a plan filled in.
pub fn propose(plan: Plan) {
  clear_desk()
  @picked = plan.invited
  @preferred = plan.occasion
  Window.focus("desk")
}

pub fn prefer(occasion: Occasion) { @preferred = occasion }

// Holds your own plan, or goes to an invitation's. The button is disabled for one that can't be
// held. If it's tried anyway, nothing changes, and the page still says why.
pub fn gather(plan: Plan) {
  held = change_life(life => life.gather(plan)) catch _ { return }
  if held is some(gathering) { look_back(gathering) }
}

// Shows how one of this year's gatherings went.
pub fn look_back(gathering: Gathering) {
  clear_desk()
  @scene = gathering
  Window.focus("desk")
}

pub fn set_tradition(gathering: Gathering, is_wanted: Bool) {
  if is_wanted {
    _ = change_life(life => life.start_tradition(gathering))
  } else {
    end_tradition(repeat_of(gathering))
  }
}

pub fn end_tradition(plan: Plan) { _ = change_life(life => life.end_tradition(plan)) }

pub fn choose(crossroads: Crossroads, is_yes: Bool) {
  _ = change_life(life => life.choose(crossroads, is_yes))
  Window.focus("desk")
  show_invitations()
}

pub fn pass_years(years: Int) {
  @passed_from = @current.map(game => game.life.age())
  _ = change_life(life => life.drift(years))
  clear_desk()
  show_invitations()
}

// A year can be ended from far down the page. A choice that's waiting has to be seen first.
fn show_invitations() {
  life = @current?.life else return
  if life.crossroads() is none and not life.open_invitations().is_empty() {
    Window.scroll_to("invitations")
  }
}
