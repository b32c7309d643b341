import ./people { Person }

fn living_in(person: Person, town: Town) -> Friend { Friend(person, 30, town, 8, 50) }

test "a visit to a neighbor takes three evenings" {
  expect bill_for(You {}, :visit, [living_in(:ada, :larkfield)]).total() == 3
}

test "a visit pays for each town once, and a trip only for the farthest" {
  guests = [living_in(:ada, :saltby), living_in(:dev, :saltby), living_in(:wen, :port_lumen)]
  expect bill_for(You {}, :visit, guests) == Bill { company: 5, travel: 7, children: 0, work: 0 }
  expect bill_for(You {}, :trip, guests) == Bill { company: 9, travel: 5, children: 0, work: 0 }
  expect bill_for(You { town: :highcombe }, :visit, guests).travel == 8
  expect bill_for(You { is_well_off: true }, :visit, guests).travel == 5
}

test "children and work add an evening each, whether they're yours or a guest's" {
  var parent = living_in(:ada, :larkfield)
  parent.take_on(Burdens { children: 3 })
  you = You { burdens: Burdens { children: 1, work: 4 } }
  expect bill_for(you, :visit, [parent]) == Bill { company: 3, travel: 0, children: 2, work: 1 }
}

test "a friend's day costs four evenings, the journey, and your own children and work" {
  occasion = each(Occasion.wedding, Occasion.birthday, Occasion.funeral)
  expect bill_for_going(You {}, occasion, :larkfield).total() == 4
  you = You { burdens: Burdens { children: 1, work: 4 }, is_well_off: true }
  expect bill_for_going(you, occasion, :port_lumen)
    == Bill { company: 4, travel: 4, children: 1, work: 1 }
}
