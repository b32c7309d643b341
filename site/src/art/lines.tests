const circles: List<Circle> = [
  Circle { people: [:ada], laughs: 256, jokes: [0], creases: [1] },
  Circle { people: [:wen], laughs: 5, jokes: [1], creases: [] },
  Circle { people: [:ada, :dev], laughs: 2048, jokes: [2], creases: [0, 2] },
]

test "each line has its own circle's color, and is as deep as that circle's laughter" {
  expect lines_of(circles).map(line => (line.crease, line.circle, "{line.color}", line.depth))
    == [(0, 2, "#d1402f", 1.0), (1, 0, "#1f77b4", 0.5), (2, 2, "#d1402f", 1.0)]
}

test "every crease has a place of its own" {
  expect Set.of(List.filled_by(max_creases, i => outline(i, 0.5))).size == max_creases
}

// The point of a crease's ink that's from 0 to 1 of the way along it, for tests to aim at.
pub fn spot_on(crease: Int, along: F64) -> (F64, F64) {
  curve = places[crease].curve.map(n => F64(n))
  (start, control, end) =
    ((1.0 - along) * (1.0 - along), 2.0 * along * (1.0 - along), along * along)
  (
    start * curve[0] + control * curve[2] + end * curve[4],
    start * curve[1] + control * curve[3] + end * curve[5],
  )
}
