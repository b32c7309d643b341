import ../art/lines { lines_of }

// Ada is in the first two, and each circle's crease has the circle's own number.
const circles: List<Circle> = [
  Circle { people: [:ada], laughs: 100, jokes: [0], creases: [0] },
  Circle { people: [:ada, :dev], laughs: 100, jokes: [1], creases: [1] },
  Circle { people: [:wen], laughs: 100, jokes: [2], creases: [2] },
]

fn lit(spotlight: Spotlight) -> List<Int> { spotlight.lit_circles(lines_of(circles), circles) }

test "a crease takes the light from a row, and a row from a choice, and each gives it back" {
  var spotlight = Spotlight()
  expect lit(spotlight) == []
  spotlight.choose_friend(:ada)
  spotlight.point_at_crease(2)
  spotlight.point_at_row(1)
  expect lit(spotlight) == [2]
  spotlight.point_at_crease(none)
  expect lit(spotlight) == [1]
  spotlight.point_at_row(none)
  expect lit(spotlight) == [0, 1]
}

test "choosing a crease opens its circle in place of a friend, and it stays lit" {
  var spotlight = Spotlight()
  spotlight.choose_friend(:ada)
  spotlight.choose_crease(lines_of(circles)[2])
  expect spotlight.named_line(lines_of(circles))?.crease == 2
  expect spotlight.open_circle() == 2 and spotlight.chosen_friend() is none
  spotlight.point_at_crease(none)
  expect lit(spotlight) == [2]
}

test "opening a circle takes the light from a tapped crease, and closing it leaves none lit" {
  var spotlight = Spotlight()
  spotlight.choose_crease(lines_of(circles)[2])
  spotlight.toggle_circle(0)
  expect lit(spotlight) == [0]
  spotlight.toggle_circle(0)
  expect lit(spotlight) == [] and spotlight.open_circle() is none
}

test "choosing a friend lights their circles at once, whatever was pointed at or open" {
  var spotlight = Spotlight()
  spotlight.point_at_row(2)
  spotlight.choose_crease(lines_of(circles)[2])
  spotlight.choose_friend(:ada)
  expect lit(spotlight) == [0, 1] and spotlight.open_circle() is none
  spotlight.choose_friend(none)
  expect lit(spotlight) == []
}
