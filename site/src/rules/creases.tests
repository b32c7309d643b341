fn joke_of(circle: List<Person>, laughs: Int) -> Joke {
  Joke { circle, occasion: :visit, born: 20, last_told: 20, laughs }
}

fn etched(jokes: [Joke]) -> List<Crease> {
  var creases = List<Crease>()
  etch(edit creases, jokes, 30)
  creases
}

test "the first crease takes twelve laughs, the second forty-eight, and there are only forty" {
  expect etched([]) == []
  expect etched([joke_of([:ada], 11)]) == []
  expect etched([joke_of([:ada], 12)]) == [Crease { circle: [:ada], age: 30 }]
  expect etched([joke_of([:ada], 47)]).size == 1 and etched([joke_of([:ada], 48)]).size == 2
  expect etched([joke_of([:ada], 1_000_000)]).size == 40
}

test "circles share the face in proportion to their laughs" {
  jokes = [joke_of([:ada], 70), joke_of([:ada, :dev], 99), joke_of([:wen], 5), joke_of([:ada], 140)]
  expect circles(jokes, etched(jokes)) == [
    Circle { people: [:ada], laughs: 210, jokes: [0, 3], creases: [0, 2, 3] },
    Circle { people: [:ada, :dev], laughs: 99, jokes: [1], creases: [1, 4] },
    Circle { people: [:wen], laughs: 5, jokes: [2], creases: [] },
  ]
}

test "a crease that two circles have earned equally goes to the older one" {
  expect etched([joke_of([:wen], 6), joke_of([:ada], 6)]) == [Crease { circle: [:wen], age: 30 }]
}
