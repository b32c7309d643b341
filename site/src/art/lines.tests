import test_tabs { BrowserTab, css, wait }
import ../helpers { fully_creased, open_life }

const circles: List<Circle> = [
  Circle { people: [:ada], laughs: 256, jokes: [0], creases: [1] },
  Circle { people: [:wen], laughs: 5, jokes: [1], creases: [] },
  Circle { people: [:ada, :dev], laughs: 2048, jokes: [2], creases: [0, 2] },
]

test "each line has its own circle's color, and is as deep as that circle's laughter" {
  expect lines_of(circles).map(line => (line.crease, line.circle, "{line.color}", line.depth))
    == [(0, 2, "#d1402f", 1.0), (1, 0, "#1f77b4", 0.5), (2, 2, "#d1402f", 1.0)]
}

test "every crease has a place of its own" {
  expect Set.of(List.filled_by(max_creases, i => outline(i, 0.5))).size == max_creases
}

fn open_portrait() -> BrowserTab {
  tab = open_life(fully_creased())
  tab.resize(1400, 1200)
  wait(3s)
  tab
}

// Rests the pointer on a crease's ink, from 0 to 1 of the way along it, and expects its caption.
fn expect_named(tab: BrowserTab, crease: Int, along: F64) {
  curve = places[crease].curve.map(n => F64(n))
  (start, control, end) =
    ((1.0 - along) * (1.0 - along), 2.0 * along * (1.0 - along), along * along)
  tab.point_at(
    css(".frame svg"),
    start * curve[0] + control * curve[2] + end * curve[4],
    start * curve[1] + control * curve[3] + end * curve[5],
  )
  expect tab.texts(css(".caption"))
    == ["{feature_of(crease).title}, from Otto, since you were {21 + crease}."]
}

test "the foot of the first crease down the cheek isn't taken for the second" with test_tabs {
  expect_named(open_portrait(), 16, 0.85)
}

test "on a full face, every crease answers to the pointer from end to end" with test_tabs {
  set_time_limit(120s)
  tab = open_portrait()
  for crease in 0..max_creases {
    for along in [0.0, 0.25, 0.5, 0.75, 1.0] { expect_named(tab, crease, along) }
  }
}
