import json { Json }
import ./people { Person }

// `evenings` is what an occasion costs you before anyone is counted, and `guest_evenings` is what
// it costs each guest. `warmth` is the percentage of the distance between you that it closes.
pub table Occasion | evenings: Int | guest_evenings: Int | warmth: Int {
  visit            | 2             | 2                   | 16
  introduction     | 3             | 2                   | 12
  trip             | 6             | 5                   | 35
}

pub Occasion is Json

// The table seats six, and one of them is you.
pub const max_guests = 5

pub data Plan is Json { occasion: Occasion, invited: List<Person> }
