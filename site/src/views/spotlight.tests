import ../art/lines { lines_of }

// Ada is in the first two, and each circle's crease has the circle's own number.
const circles: List<Circle> = [
  Circle { people: [:ada], laughs: 100, jokes: [0], creases: [0] },
  Circle { people: [:ada, :dev], laughs: 100, jokes: [1], creases: [1] },
  Circle { people: [:wen], laughs: 100, jokes: [2], creases: [2] },
]

fn lit(pointing: Pointing, choice: Choice) -> List<Int> {
  lit_circles(pointing, choice, lines_of(circles), circles)
}

test "a crease takes the light from a row, and a row from a choice, and each gives it back" {
  ada = Choice { friend: :ada }
  expect lit(Pointing { crease: 2, row: 1 }, ada) == [2]
  expect lit(Pointing { row: 1 }, ada) == [1]
  expect lit(Pointing {}, ada) == [0, 1]
  expect lit(Pointing {}, Choice {}) == []
}

test "choosing a crease opens its circle in place of a friend, and it stays lit" {
  var pointing = Pointing {}, choice = Choice { friend: :ada }
  choose_crease(edit pointing, edit choice, lines_of(circles)[2])
  expect pointing.line(lines_of(circles))?.crease == 2 and choice == Choice { circle: 2 }
  expect lit(Pointing {}, choice) == [2]
}

test "opening a circle takes the light from a tapped crease, and closing it leaves none lit" {
  var pointing = Pointing { crease: 2 }, choice = Choice { circle: 2 }
  toggle_circle(edit pointing, edit choice, 0)
  expect lit(pointing, choice) == [0]
  toggle_circle(edit pointing, edit choice, 0)
  expect lit(pointing, choice) == [] and choice == Choice {}
}

test "choosing a friend lights their circles at once, whatever was pointed at or open" {
  var pointing = Pointing { crease: 2, row: 2 }, choice = Choice { circle: 2 }
  choose_friend(edit pointing, edit choice, :ada)
  expect lit(pointing, choice) == [0, 1] and choice == Choice { friend: :ada }
  choose_friend(edit pointing, edit choice, none)
  expect lit(pointing, choice) == []
}
