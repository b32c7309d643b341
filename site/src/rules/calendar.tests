fn visit_for(evenings: Int) -> Gathering {
  Gathering {
    plan: Plan { occasion: :visit, invited: [:ada] },
    guests: [:ada],
    evenings,
    retold: [Telling { joke: 0, laughs: 5 }],
    new_joke: Telling { joke: 1, laughs: 2 },
  }
}

test "evenings that aren't spent are lost" {
  var calendar = Calendar()
  calendar.spend(visit_for(3))
  calendar.spend(visit_for(9))
  expect calendar.evenings_left() == 28

  calendar.turn()
  expect calendar.age() == 21 and calendar.evenings_left() == 40
  expect calendar.past == [PastYear { gatherings: 2, evenings: 12, laughs: 14 }]
}
