// What a gathering costs you in evenings.
import json { Json }
import ./friend { Burdens, Friend }
import ./plan { Occasion }
import ./rulebook { distance, fares, price, price_of_going }
import ./towns { Town, hometown, journey }

pub data You is Json {
  town: Town = hometown,
  burdens: Burdens = Burdens {},
  // A promotion pays for faster trains.
  is_well_off: Bool = false,
}

pub fn You.journey_to(self, town: Town) -> Int {
  claim result >= 0 and (result == 0) == (town == @town)
  claim result == distance(self, town)

  evenings = journey(@town, town)
  if @is_well_off and evenings > 0 { evenings - 1 } else { evenings }
}

pub data Bill { company: Int, travel: Int, children: Int, work: Int }

pub fn Bill.total(self) -> Int { @company + @travel + @children + @work }

// At home you pay for the journey to each guest's town. On a trip everyone sets out at once, so
// only the longest journey counts.
fn travel(you: You, occasion: Occasion, guests: [Friend]) -> Int {
  claim result >= 0 and result == fares(you, occasion, guests)

  var total = 0, longest = 0
  for town in Town.all {
    if not guests.any(guest => guest.town == town) { continue }
    total += you.journey_to(town)
    longest = max(longest, you.journey_to(town))
  }

  if occasion == :trip { longest } else { total }
}

// Everyone who has small children or a heavy job, including you, adds an evening of arranging.
pub fn bill_for(you: You, occasion: Occasion, guests: [Friend]) -> Bill {
  require not occasion.has_host
  claim result.total() == price(you, occasion, guests)

  // No gathering is free, and distance, children and work always make it dearer.
  claim result.total() > 0
  claim (result.total() > occasion.evenings + guests.size)
    == (you.burdens.children > 0 or you.burdens.work > 0 or any guest in guests {
      guest.town != you.town or guest.burdens.children > 0 or guest.burdens.work > 0
    })

  burdens = guests.map(guest => guest.burdens) + [you.burdens]
  Bill {
    company: occasion.evenings + guests.size,
    travel: travel(you, occasion, guests),
    children: burdens.count(burden => burden.has_children()),
    work: burdens.count(burden => burden.has_work()),
  }
}

// A friend's day is theirs to arrange, so you only have to get yourself there.
pub fn bill_for_going(you: You, occasion: Occasion, town: Town) -> Bill {
  require occasion.has_host
  claim result.total() == price_of_going(you, town)
  claim (result.total() > 4)
    == (town != you.town or you.burdens.children > 0 or you.burdens.work > 0)

  Bill {
    company: occasion.evenings,
    travel: you.journey_to(town),
    children: if you.burdens.has_children() { 1 } else { 0 },
    work: if you.burdens.has_work() { 1 } else { 0 },
  }
}
