import test_tabs { css }
import ../helpers { open_life, staged }
import ../rules/friend { Friend }
import ../rules/people { Person }
import ../rules/plan { Occasion, Plan }

with test_tabs

// Otto has eight evenings a year and Kofi nine. A trip takes five of them, and a visit two.
fn with_three_traditions() -> Life {
  var life = Life(1)
  for _ in 0..3 { _ = life.gather(life.plan_with([:otto, :kofi], :visit)) }
  life.turn_year()
  life.start_tradition(life.gather(life.plan_with([:otto, :kofi], :visit)))
  life.start_tradition(life.gather(life.plan_with([:otto], :trip)))
  life.start_tradition(life.gather(life.plan_with([:mateo], :visit)))
  life.turn_year()

  // Mateo has moved by now, which adds a journey of two evenings.
  expect life.friends.map(friend => life.you.journey_to(friend.town))[..3] == [0, 0, 2]
  life
}

test "each tradition says what it will take, and the year's end takes just that" {
  tab = open_life(with_three_traditions())
  expect tab.texts(css(".traditions small"))
    == ["Will take 4 evenings", "Will take 7 evenings", "Will take 5 evenings"]
  expect tab.is_visible(", of which traditions will take 16")
  tab.click("End the year")
  expect tab.has_text(css(".summary"), "3 gatherings")
    and tab.has_text(css(".summary"), ". 24 evenings slipped")
}

test "a tradition says who will be missing, or that it will be missed" {
  var life = with_three_traditions()
  for _ in 0..4 { _ = life.gather(life.plan_with([:otto], :visit)) }
  tab = open_life(life)
  expect tab.texts(css(".traditions small"))
    == ["Will take 3 evenings, without Otto", "Will be missed this year", "Will take 5 evenings"]
}

test "a tradition can be kept by hand, and then isn't kept again" {
  tab = open_life(with_three_traditions())
  tab.click(css(".traditions li:nth-child(2) .entry"))
  expect tab.texts(css(".planner h2")) == ["A trip with Otto"]
  tab.click("Spend 7 evenings")
  expect tab.is_checked("Go every year") and tab.is_visible(", of which traditions will take 9")
}

fn tradition(occasion: Occasion, invited: List<Person>, last_kept: Int) -> Tradition {
  Tradition { plan: Plan { occasion, invited }, last_kept }
}

test "a tradition that's too dear gives its price, and what those before it will leave" {
  friends = [Friend(:ada, 35, :port_lumen, 8, 50), Friend(:dev, 35, :larkfield, 8, 50)]
  traditions = [tradition(:visit, [:ada], 34), tradition(:visit, [:dev], 33)]
  tab = open_life(staged(35, friends, traditions: traditions, evenings_left: 10))
  expect tab.texts(css(".traditions small")) == [
    "Will be missed this year: it needs 8 evenings, and only 7 will be left",
    "Will take 3 evenings",
  ]
}

test "a tradition that nobody would come to says who lacks the time, and who the wish" {
  friends = [Friend(:ada, 35, :larkfield, 6, 80), Friend(:dev, 35, :larkfield, 10, 40)]
  traditions = [
    tradition(:trip, [:ada], 32),
    tradition(:visit, [:ada], 33),
    tradition(:trip, [:dev], 34),
  ]
  tab = open_life(staged(35, friends, traditions: traditions))
  expect tab.texts(css(".traditions small")) == [
    "Will take 7 evenings",
    "Will be missed this year: Ada won't have the time",
    "Will be missed this year: Dev isn't keen enough",
  ]
}
