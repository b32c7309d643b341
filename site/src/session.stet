// The game that's being played, which is saved in the browser after every move.
import json { Json }
import storage
import ./art/looks { Look }
import ./game { Game }
import ./rules/life { Life }
import ./rules/people { Person }

data Save is Json { game: Game? = none }

live save = storage.slot("laugh-lines", Save {})

pub live current: Game? = @save.value.game

pub fn begin(name: Str, look: Look) {
  game = Game { name: name.trim(), look, life: Life(u32(Random.below(1_000_000_000))) }
  @save.set(Save { game })
}

// The friends whom you're thinking of inviting.
pub var picked: List<Person> = []

pub fn toggle(person: Person) {
  if @picked.has(person) { @picked.retain(other => other != person) } else { @picked.push(person) }
}
