fn joke_of(circle: List<Person>, occasion: Occasion = :visit) -> Joke {
  Joke { circle, occasion, born: 20, last_told: 20, laughs: 1 }
}

fn at(age: Int, guests: List<Person>, departed: List<Person> = []) -> Reunion {
  Reunion { age, guests, departed }
}

test "a joke needs a friend who knows it, however many others are there" {
  expect joke_of([:ada]).laughs_at(at(21, [:ada])) == 1
  expect joke_of([:ada]).laughs_at(at(21, [:cleo, :dev, :hugo])) == 0
  expect joke_of([:ada]).laughs_at(at(21, [])) == 0
}

test "a large circle's joke needs most of its people, and only they laugh" {
  joke = joke_of([:ada, :cleo, :dev])
  expect joke.laughs_at(at(21, [:ada, :wen])) == 0
  expect joke.laughs_at(at(21, [:ada, :dev, :wen])) == 2
  expect joke.laughs_at(at(21, [:ada, :cleo, :dev])) == 3
}

test "the last friend left can still hear a joke, but you can't tell it alone" {
  joke = joke_of([:ada, :cleo, :dev])
  expect joke.laughs_at(at(85, [:ada], departed: [:cleo, :dev])) == 7
  expect joke.laughs_at(at(85, [:wen], departed: [:ada, :cleo, :dev])) == 0
}

test "a joke ripens every ten years, and one from a trip pays double" {
  expect joke_of([:ada, :cleo]).laughs_at(at(29, [:ada, :cleo])) == 2
  expect joke_of([:ada, :cleo]).laughs_at(at(30, [:ada, :cleo])) == 4
  expect joke_of([:ada, :cleo], occasion: :trip).laughs_at(at(45, [:ada, :cleo])) == 12
}

test "a funeral doubles the jokes that its friend knew, unless they've been told this year" {
  funeral = Reunion { age: 78, guests: [:ada, :dev], departed: [:hugo, :wen], mourned: :hugo }
  expect joke_of([:hugo, :ada]).laughs_at(funeral) == 12
  expect joke_of([:hugo, :ada], occasion: :trip).laughs_at(funeral) == 24
  expect joke_of([:wen, :ada]).laughs_at(funeral) == 6
  expect joke_of([:hugo]).laughs_at(funeral) == 0
  expect Joke { ..joke_of([:hugo, :ada]), last_told: 78 }.laughs_at(funeral) == 1
}

test "a wedding always starts a joke, a birthday as often as a visit, and a funeral never" {
  retold = each(0, 1, 4, 60)
  expect new_joke_chance(:wedding, retold) == 100 and new_joke_chance(:funeral, retold) == 0
  expect new_joke_chance(:birthday, retold) == new_joke_chance(:visit, retold)
}

test "the book pays what it promised, and a second telling in a year gets one laugh" {
  var book = JokeBook()
  _ = book.coin(:visit, at(20, [:ada]))
  _ = book.coin(:visit, at(20, [:wen]))
  expect book.coin(:trip, at(20, [:ada, :cleo])) == Telling { joke: 2, laughs: 4 }

  reunion = at(40, [:ada, :cleo])
  expect book.tellings(reunion) == [Telling { joke: 2, laughs: 12 }, Telling { joke: 0, laughs: 3 }]
  book.retell(reunion)
  expect book.jokes.map(joke => joke.laughs) == [4, 1, 16]
  book.retell(reunion)
  expect book.jokes.map(joke => (joke.laughs, joke.retellings)) == [(5, 2), (1, 0), (17, 2)]
}

expect new_joke_chance(:visit, 0) == 100 and new_joke_chance(:visit, 4) == 10
expect new_joke_chance(:trip, 4) == 50 and new_joke_chance(:introduction, 30) == 100
