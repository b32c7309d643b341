// The years of a life, and the evenings in them.
import json { Json }
import ./jokes { Telling }
import ./people { Person }
import ./plan { Plan }
import ./rulebook { laughs_lived, laughs_shown }

pub const first_age = 20
pub const last_age = 90
pub const evenings_a_year = 40

pub data Gathering is Json {
  plan: Plan,
  guests: List<Person>,
  evenings: Int,
  retold: List<Telling> = [],
  new_joke: Telling? = none,
  // The position in the book of the joke that was the eulogy. Its laughs are in `retold`.
  eulogy: Int? = none,
}
  where eulogy is none
    or (plan.occasion == :funeral and retold.any(telling => eulogy == telling.joke))

pub fn Gathering.laughs(self) -> Int {
  claim result == laughs_shown(self)

  @retold.sum(telling => telling.laughs) + (@new_joke?.laughs else 0)
}

pub data PastYear is Json { gatherings: Int, evenings: Int, laughs: Int }

pub fn PastYear.unspent(self) -> Int { evenings_a_year - @evenings }

pub type Calendar {
  pub readonly this_year: List<Gathering> = [],
  pub readonly past: List<PastYear> = [],
}
  // No year ever spends more than its own evenings, and nothing gives an evening back.
  claim @this_year.sum(gathering => gathering.evenings) <= evenings_a_year
  claim every gathering in @this_year { gathering.evenings > 0 }
  claim every year in @past { year.evenings <= evenings_a_year }
  claim @past.size <= last_age - first_age
  // A year that has ended can't be changed.
  claim every method {
    @past.size >= old @past.size and every i, year in old @past { @past[i] == year }
  }

pub Calendar is Json

pub fn Calendar.new() -> Calendar { Calendar {} }

pub fn Calendar.age(self) -> Int { first_age + @past.size }
pub fn Calendar.is_over(self) -> Bool { @age() == last_age }

pub fn Calendar.evenings_left(self) -> Int {
  claim result == 40 - @this_year.sum(gathering => gathering.evenings) and 0 <= result <= 40

  evenings_a_year - @this_year.sum(gathering => gathering.evenings)
}

pub fn Calendar.spend(edit self, take gathering: Gathering) {
  proved require 0 < gathering.evenings <= @evenings_left()
  claim @evenings_left() == old @evenings_left() - gathering.evenings
  claim @this_year == old @this_year + [gathering] and @age() == old @age()
  claim laughs_lived(self) == laughs_lived(old self) + laughs_shown(gathering)

  @this_year.push(gathering)
}

pub fn Calendar.turn(edit self) {
  proved require not @is_over()

  // Whatever was left over, the new year has forty evenings.
  claim @evenings_left() == 40 and @age() == old @age() + 1
  claim @past[old @past.size].evenings == 40 - old @evenings_left()
  claim laughs_lived(self) == laughs_lived(old self)

  @past.push(PastYear {
    gatherings: @this_year.size,
    evenings: evenings_a_year - @evenings_left(),
    laughs: @this_year.sum(gathering => gathering.laughs()),
  })

  @this_year = []
}
