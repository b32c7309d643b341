import test_tabs { css }
import ../helpers { open_life, saved_life }
import ../rules/friend { Feeling, Fondness, Friend, Leisure }
import ../rules/people { Person }
import ../rules/plan { Occasion, Plan }
import ../rules/towns { Town }
import ../staging { staged, tradition_of }

with test_tabs

// Otto has eight evenings a year and Kofi nine. A trip takes five of them, and a visit two.
fn with_three_traditions() -> Life {
  var life = Life(1)
  for _ in 0..3 { _ = life.gather(life.plan_with([:otto, :kofi], :visit)) }
  life.turn_year()
  life.start_tradition(life.gather(life.plan_with([:otto, :kofi], :visit)))
  life.start_tradition(life.gather(life.plan_with([:otto], :trip)))
  life.start_tradition(life.gather(life.plan_with([:mateo], :visit)))
  life.turn_year()

  // Mateo has moved by now, which adds a journey of two evenings.
  expect life.friends.map(friend => life.you.journey_to(friend.town))[..3] == [0, 0, 2]
  life
}

test "each tradition says what it will take, and the year's end takes just that" {
  tab = open_life(with_three_traditions())
  expect tab.texts(css(".traditions small"))
    == ["Will take 4 evenings", "Will take 7 evenings", "Will take 5 evenings"]
  expect tab.is_visible(", of which traditions will take 16")
  tab.click("End the year")
  expect tab.has_text(css(".summary"), "3 gatherings")
    and tab.has_text(css(".summary"), ". 24 evenings slipped")
}

test "a tradition says who will be missing, or that it will be missed" {
  var life = with_three_traditions()
  for _ in 0..4 { _ = life.gather(life.plan_with([:otto], :visit)) }
  tab = open_life(life)
  expect tab.texts(css(".traditions small")) == [
    "Will take 3 evenings, without Otto",
    "Will be missed this year: Otto won't have the time",
    "Will take 5 evenings",
  ]
}

test "a tradition can be kept by hand, and then isn't kept again" {
  tab = open_life(with_three_traditions())
  tab.click(css(".traditions li:nth-child(2) .entry"))
  expect tab.texts(css(".planner h2")) == ["A trip with Otto"]
  tab.click("Spend 7 evenings")
  expect tab.is_checked("Go every year") and tab.is_visible(", of which traditions will take 9")
}

test "traditions are listed in the order of their turns, with those already kept last" {
  friends =
    [Person.ada, Person.dev, Person.wen].map(person => Friend(person, 35, :larkfield, 8, 50))
  traditions = [
    tradition_of(:visit, [:ada], last_kept: 35),
    tradition_of(:visit, [:dev], last_kept: 34),
    tradition_of(:visit, [:wen], last_kept: 32),
  ]
  tab = open_life(staged(35, friends, traditions: traditions))
  expect tab.texts(css(".traditions .entry")) == [
    "A visit with Wen Will take 3 evenings",
    "A visit with Dev Will take 3 evenings",
    "A visit with Ada Kept this year",
  ]

  tab.click("Invite Wen")
  tab.click("Spend 3 evenings")
  expect tab.texts(css(".traditions .entry")) == [
    "A visit with Dev Will take 3 evenings",
    "A visit with Ada Kept this year",
    "A visit with Wen Kept this year",
  ]
}

test "a tradition that's too dear gives its price, and what those before it will leave" {
  friends = [Friend(:ada, 35, :port_lumen, 8, 50), Friend(:dev, 35, :larkfield, 8, 50)]
  traditions = [
    tradition_of(:visit, [:ada], last_kept: 34),
    tradition_of(:visit, [:dev], last_kept: 33),
  ]
  tab = open_life(staged(35, friends, traditions: traditions, evenings_left: 10))
  expect tab.texts(css(".traditions small")) == [
    "Will take 3 evenings",
    "Will be missed this year: it needs 8 evenings, and only 7 will be left",
  ]
}

test "a tradition that nobody would come to says who lacks the time, and who the wish" {
  friends = [Friend(:ada, 35, :larkfield, 6, 80), Friend(:dev, 35, :larkfield, 10, 40)]
  traditions = [
    tradition_of(:trip, [:ada], last_kept: 32),
    tradition_of(:visit, [:ada], last_kept: 33),
    tradition_of(:trip, [:dev], last_kept: 34),
  ]
  tab = open_life(staged(35, friends, traditions: traditions))
  expect tab.texts(css(".traditions small")) == [
    "Will take 7 evenings",
    "Will be missed this year: Ada won't have the time",
    "Will be missed this year: Dev isn't keen enough",
  ]
}

test "a tradition isn't priced or pencilled in until a waiting choice is answered" {
  ada = Friend(:ada, 32, :larkfield, 8, 50)
  tab = open_life(staged(32, [ada], traditions: [tradition_of(:visit, [:ada], last_kept: 31)]))
  expect tab.texts(css(".traditions small")) == ["Waiting for your decision"]
  expect tab.count(css(".candle-pencilled")) == 0

  (answer, price) = each(("Have a child", 4), ("That's not for me", 3))
  tab.click(answer)
  expect tab.texts(css(".traditions small")) == ["Will take {price} evenings"]
  expect tab.count(css(".candle-pencilled")) == price
}

// Three friends who have all met, and up to seven traditions among them.
type Drawn { leisure: Leisure, fondness: Fondness, town: Town, feels_for_next: Feeling }
type Guests = Int where 1 <= it <= 7
type LastKept = Int where 32 <= it <= 35
type Habit { guests: Guests, is_trip: Bool, last_kept: LastKept }
type Evenings = Int where 0 <= it <= 40

const trio: [Person; 3] = [:ada, :dev, :wen]

fn life_of(cast: [Drawn; 3], habits: [Habit], evenings_left: Int) -> Life {
  friends = List.filled_by(3, i => {
    var friend = Friend(trio[i], 35, cast[i].town, cast[i].leisure, cast[i].fondness)
    friend.meet(trio[(i + 1) % 3], cast[i].feels_for_next)
    friend.meet(trio[(i + 2) % 3], cast[(i + 2) % 3].feels_for_next)
    friend
  })

  var traditions = List<Tradition>()
  for habit in habits {
    invited = [0, 1, 2].filter(i => (habit.guests >> i) & 1 == 1).map(i => trio[i])
    occasion: Occasion = if habit.is_trip { :trip } else { :visit }
    drawn = tradition_of(occasion, invited, last_kept: habit.last_kept)
    if not traditions.any(other => other.plan == drawn.plan) { traditions.push(drawn) }
  }

  staged(35, friends, traditions: traditions, evenings_left: evenings_left)
}

// The reason that the page owes for a tradition that has just been refused. It's worked out here
// from README.md's rule, and not by shortfall_of, so that a slip there is caught.
fn reason_owed(life: Life, plan: Plan) -> Text {
  (outlook, left) = (life.outlook(plan), life.calendar.evenings_left())
  if not outlook.guests.is_empty() {
    only = if left == 0 { "" } else { "only " }
    return "it needs {outlook.bill.total()} evenings, and {only}{left} will be left"
  }

  needed = if plan.occasion == :trip { 5 } else { 2 }
  busy = plan.invited.filter(person => (life.friend(person)?.evenings_left() else 0) < needed)
  cool = plan.invited.filter(person => not busy.has(person))
  no_time = "{names(busy)} won't have the time"
  no_wish = "{names(cool)} {if cool.size == 1 { "isn't" } else { "aren't" }} keen enough"
  if cool.is_empty() {
    no_time
  } else if busy.is_empty() {
    no_wish
  } else {
    "{no_time}, and {no_wish}"
  }
}

fn is_kept(life: Life, plan: Plan) -> Bool {
  life.traditions.any(other => other.plan == plan and other.last_kept == life.age())
}

// Holds each tradition by hand, the longest neglected first, and expects the page to have said how
// that would go. Ending the year then has to leave the very same life.
fn expect_foretold(life: Life) {
  var by_hand = copy life, held = Map<Plan, Text>(), refused = Map<Plan, Text>()
  for next in life.traditions.sorted_by(other => other.last_kept) {
    plan = next.plan
    if is_kept(by_hand, plan) { continue }
    gathering = by_hand.gather(plan) catch _ {
      refused[plan] = reason_owed(by_hand, plan)
      continue
    }

    absent = plan.invited.filter(person => not gathering.guests.has(person))
    without = if absent.is_empty() { "" } else { ", without {names(absent)}" }
    held[plan] = "Will take {gathering.evenings} evenings{without}"
  }

  var owed = List<Text>()
  for listed in life.traditions.sorted_by(other => other.last_kept) {
    owed.push(
      if is_kept(life, listed.plan) {
        "Kept this year"
      } else if is_kept(by_hand, listed.plan) {
        held.get(listed.plan) else "Will be kept as part of another"
      } else {
        "Will be missed this year: {refused.get(listed.plan) else panic("it had no turn")}"
      }
    )
  }

  tab = open_life(life)
  expect tab.texts(css(".traditions small")) == owed
  tab.click("End the year")
  ended = saved_life(tab) else panic("nothing was saved")
  expect ended.traditions == by_hand.traditions and ended.book == by_hand.book
  expect ended.calendar.past[15].unspent() == by_hand.calendar.evenings_left()
}

test "whatever the traditions, the page says what will become of each, and why" (
  cast: [Drawn; 3],
  habits: [Habit; 7],
  evenings_left: Evenings,
) {
  set_time_limit(120s)
  expect_foretold(life_of(cast, habits, evenings_left))
}

test "a tradition that nobody would come to isn't called missed, if a later one will keep it" {
  // Ada will only go away if Dev is asked too, though he won't go.
  cast = [
    Drawn { leisure: 8, fondness: 45, town: :larkfield, feels_for_next: :adores },
    Drawn { leisure: 8, fondness: 10, town: :larkfield, feels_for_next: :likes },
    Drawn { leisure: 8, fondness: 10, town: :larkfield, feels_for_next: :likes },
  ]
  habits = [
    Habit { guests: 1, is_trip: true, last_kept: 33 },
    Habit { guests: 3, is_trip: true, last_kept: 34 },
  ]
  tab = open_life(life_of(cast, habits, 40))
  expect tab.texts(css(".traditions small"))
    == ["Will be kept as part of another", "Will take 7 evenings, without Dev"]
}

expect reason(:guests([:ada], [:dev, :wen]))
  == "Ada won't have the time, and Dev and Wen aren't keen enough"

expect reason(:evenings(5, 0)) == "it needs 5 evenings, and 0 will be left"
