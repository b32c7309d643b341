import json { Json }
import ./people { Person }
import ./towns { Town }

// `evenings` is what an occasion costs you before anyone is counted, and `guest_evenings` is what
// it costs each guest. `warmth` is the percentage of the distance between you that it closes. One
// that has a host is a friend's day, which you can't hold yourself.
pub table Occasion | evenings: Int | guest_evenings: Int | warmth: Int | has_host: Bool {
  visit            | 2             | 2                   | 16          | false
  introduction     | 3             | 2                   | 12          | false
  trip             | 6             | 5                   | 35          | false
  wedding          | 4             | 2                   | 16          | true
  birthday         | 4             | 2                   | 16          | true
  funeral          | 4             | 2                   | 16          | true
}

pub Occasion is Json

pub const your_occasions = Occasion.all.filter(occasion => not occasion.has_host)

// The table seats six, and one of them is you.
pub const max_guests = 5

// The friend whose day it is, with their age and their town in its year.
pub data Host is Json { person: Person, age: Int, town: Town }

// A gathering that could be held, and who is asked to it. A plan of your own has no host. One that
// has a host is for going to their day, and comes from an Invitation.
pub data Plan is Json { occasion: Occasion, invited: List<Person>, host: Host? = none }
  where occasion.has_host == (host is not none)

// Whose funeral it is, if it's one.
pub fn Plan.mourned(self) -> Person? {
  claim every person: Person {
    (result == person) == (@occasion == :funeral and @host?.person == person)
  }

  if @occasion == :funeral { @host?.person } else { none }
}
