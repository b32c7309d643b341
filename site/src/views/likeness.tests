// That a mouse or a finger finds the crease that it's on, on the portrait and in the mirror.
import random
import test_tabs { BrowserTab, css, wait }
import ../art/lines { feature_of, spot_on }
import ../helpers { open_life, open_on_phone }
import ../rules/creases { max_creases }
import ../rules/people { Person }
import ../staging { creased_by, fully_creased }
import ../wording { names }

with test_tabs

fn open_portrait() -> BrowserTab {
  tab = open_life(fully_creased())
  tab.resize(1400, 1200)
  wait(3s)
  tab
}

fn caption_of(crease: Int) -> Text {
  "{feature_of(crease).title}, from Otto, since you were {21 + crease}."
}

// Rests the pointer on a crease's ink, and expects its caption.
fn expect_named(tab: BrowserTab, crease: Int, along: F64) {
  (x, y) = spot_on(crease, along)
  tab.point_at(css(".frame svg"), x, y)
  expect tab.texts(css(".caption")) == [caption_of(crease)]
}

test "the foot of the first crease down the cheek isn't taken for the second" {
  expect_named(open_portrait(), 16, 0.85)
}

test "on a full face, every crease answers to the pointer from end to end" {
  set_time_limit(120s)
  tab = open_portrait()
  for crease in 0..max_creases {
    for along in [0.0, 0.25, 0.5, 0.75, 1.0] { expect_named(tab, crease, along) }
  }
}

fn tap_at(tab: BrowserTab, spot: (F64, F64)) {
  tab.finger_down(css(".frame svg"), spot.0, spot.1)
  tab.finger_up()
}

test "on a phone, a tap on a crowded crease names it, and not its neighbor" {
  (width, height, crease) = each((390, 750, 21), (360, 700, 12), (360, 700, 1))
  tab = open_on_phone(fully_creased(), width, height)
  tap_at(tab, spot_on(crease, 0.5))
  expect tab.texts(css(".caption")) == [caption_of(crease)]
}

const phones = [(320, 568), (360, 700), (375, 553), (390, 750)]

// Forty pairs of friends, who drew a crease each.
const pairs = List.filled_by(max_creases, i => [Person.all[i / 8], Person.all[5 + i % 8]].list())

// The portrait at ninety, or the mirror before that.
fn open_pairs(age: Int, phone: Int) -> BrowserTab {
  life = creased_by(pairs.map(pair => (pair, 1000, 1)), age: age)
  open_on_phone(life, phones[phone].0, phones[phone].1)
}

// What the page says of the crease that it's naming, if it's naming one.
fn named(tab: BrowserTab) -> Text? {
  tab.texts(css(".caption, .mirror .tally .hint")).first_where(it => it.contains(", since you"))
}

fn click_at(tab: BrowserTab, spot: (F64, F64)) {
  tab.point_at(css(".frame svg"), spot.0, spot.1)
  tab.pointer_down()
  tab.pointer_up()
}

test "on any phone, a tap on the middle of each crease names it, and opens its circle" {
  set_time_limit(120s)
  tab = open_pairs(90, each(0..phones.size))
  for crease, pair in pairs {
    tap_at(tab, spot_on(crease, 0.5))
    expect named(tab)
      == "{feature_of(crease).title}, from {names(pair)}, since you were {21 + crease}."
    expect tab.texts(css(".open .words")) == ["{names(pair)} 1,000 laughs · 1 crease"]
  }
}

// Clicks each spot, and then taps each one that named a crease. Returns how many did.
fn expect_taps_agree(tab: BrowserTab, spots: [(F64, F64)]) -> Int {
  var clicked = List<((F64, F64), Text)>()
  for spot in spots {
    click_at(tab, spot)
    if named(tab) is some(words) { clicked.push((spot, words)) }
  }

  tab.point_at(css(".frame svg"), far_from_creases.0, far_from_creases.1)
  for (spot, words) in clicked {
    tap_at(tab, spot)
    expect named(tab) == words
  }

  clicked.size
}

// This is above the head.
const far_from_creases = (0.0, 30.0)

test "in any phone's mirror, a tap on the middle of each crease agrees with a click" {
  set_time_limit(120s)
  middles = List.filled_by(max_creases, crease => spot_on(crease, 0.5))
  expect expect_taps_agree(open_pairs(89, each(0..phones.size)), middles) == max_creases
}

test "a tap anywhere about a crease, on either side of the face, names what a click there does" {
  set_time_limit(120s)
  (age, phone) = (each(89, 90), each(0..phones.size))
  var rng = random.new(u32(10 * age + phone))
  spots = List.filled_by(12, _ => {
    (x, y) = spot_on(rng.below(max_creases), rng.float())
    side = if rng.chance(0.5) { 1.0 } else { -1.0 }
    (side * x + 10.0 * rng.float() - 5.0, y + 10.0 * rng.float() - 5.0)
  })

  expect expect_taps_agree(open_pairs(age, phone), spots) > 0
}

test "a tap that comes just after a press nearby isn't dropped as a double press" {
  expect expect_taps_agree(open_pairs(90, 0), [(-86.21, 220.44), (-77.36, 253.44)]) == 1
}

test "a tap that's far from any crease names none, as a click does" {
  tab = open_pairs(each(89, 90), 0)
  tap_at(tab, spot_on(5, 0.5))
  expect named(tab) is not none
  tap_at(tab, far_from_creases)
  expect named(tab) is none
}

test "dragging a finger from a crease scrolls the page, and picks nothing" {
  tab = open_pairs(each(89, 90), 0)
  (x, y) = spot_on(11, 0.5)
  tab.finger_down(css(".frame svg"), x, y)
  top = tab.bounding_box(css(".frame")).y
  tab.finger_move(css(".frame svg"), x, y - 300.0)
  tab.finger_up()
  expect tab.bounding_box(css(".frame")).y < top - 20.0
  expect named(tab) is none and tab.count(css(".open")) == 0
}
