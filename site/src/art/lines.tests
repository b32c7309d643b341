import test_tabs { BrowserTab, css, wait }
import ../helpers { fully_creased, open_life, open_on_phone }

const circles: List<Circle> = [
  Circle { people: [:ada], laughs: 256, jokes: [0], creases: [1] },
  Circle { people: [:wen], laughs: 5, jokes: [1], creases: [] },
  Circle { people: [:ada, :dev], laughs: 2048, jokes: [2], creases: [0, 2] },
]

test "each line has its own circle's color, and is as deep as that circle's laughter" {
  expect lines_of(circles).map(line => (line.crease, line.circle, "{line.color}", line.depth))
    == [(0, 2, "#d1402f", 1.0), (1, 0, "#1f77b4", 0.5), (2, 2, "#d1402f", 1.0)]
}

test "every crease has a place of its own" {
  expect Set.of(List.filled_by(max_creases, i => outline(i, 0.5))).size == max_creases
}

fn open_portrait() -> BrowserTab {
  tab = open_life(fully_creased())
  tab.resize(1400, 1200)
  wait(3s)
  tab
}

// The point of a crease's ink that's from 0 to 1 of the way along it.
fn spot_on(crease: Int, along: F64) -> (F64, F64) {
  curve = places[crease].curve.map(n => F64(n))
  (start, control, end) =
    ((1.0 - along) * (1.0 - along), 2.0 * along * (1.0 - along), along * along)
  (
    start * curve[0] + control * curve[2] + end * curve[4],
    start * curve[1] + control * curve[3] + end * curve[5],
  )
}

fn caption_of(crease: Int) -> Text {
  "{feature_of(crease).title}, from Otto, since you were {21 + crease}."
}

// Rests the pointer on a crease's ink, and expects its caption.
fn expect_named(tab: BrowserTab, crease: Int, along: F64) {
  (x, y) = spot_on(crease, along)
  tab.point_at(css(".frame svg"), x, y)
  expect tab.texts(css(".caption")) == [caption_of(crease)]
}

test "the foot of the first crease down the cheek isn't taken for the second" with test_tabs {
  expect_named(open_portrait(), 16, 0.85)
}

test "on a full face, every crease answers to the pointer from end to end" with test_tabs {
  set_time_limit(120s)
  tab = open_portrait()
  for crease in 0..max_creases {
    for along in [0.0, 0.25, 0.5, 0.75, 1.0] { expect_named(tab, crease, along) }
  }
}

fn tap_at(tab: BrowserTab, spot: (F64, F64)) {
  tab.finger_down(css(".frame svg"), spot.0, spot.1)
  tab.finger_up()
}

test "on a phone, a tap on a crowded crease names it, and not its neighbor" with test_tabs {
  (width, height, crease) = each((390, 750, 21), (360, 700, 12), (360, 700, 1))
  tab = open_on_phone(fully_creased(), width, height)
  tap_at(tab, spot_on(crease, 0.5))
  expect tab.texts(css(".caption")) == [caption_of(crease)]
}
