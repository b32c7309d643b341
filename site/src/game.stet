import json { Json }
import ./art/looks { Look }
import ./rules/life { Life }

// A life, and whose it is.
pub data Game is Json { name: Text, look: Look, life: Life }

pub fn Game.portrait_title(self) -> Text {
  "{if @name.is_empty() { "You" } else { @name }}, at ninety"
}
