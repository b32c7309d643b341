import ./plan { Occasion }

// A plan for the friends at these positions. The first two know each other, and the fourth is too
// new to come out in company.
fn plan_for(life: Life, occasion: Occasion, positions: [Int]) -> Plan {
  Plan { occasion, invited: positions.map(i => life.friends[i].person) }
}

test "a life begins at twenty, with four acquaintances and forty evenings" (seed: Seed) {
  life = Life(seed)
  expect life.age() == 20 and life.calendar.evenings_left() == 40
  expect Set.of(life.friends.map(friend => friend.person)).size == 4
}

test "a first visit starts a joke, which the next year's visit retells" (seed: Seed) {
  var life = Life(seed)
  plan = plan_for(life, :visit, [0, 1])
  first = life.gather(plan)
  expect first.retold == [] and first.new_joke == Telling { joke: 0, laughs: 2 }
  expect life.calendar.evenings_left() == 36

  life.turn_year()
  expect life.gather(plan).retold == [Telling { joke: 0, laughs: 2 }]
}

test "someone who says no isn't paid for, and isn't in on the joke" (seed: Seed) {
  var life = Life(seed)
  gathering = life.gather(plan_for(life, :introduction, [3, 2, 0]))
  expect gathering.guests == [life.friends[0].person, life.friends[2].person]
  expect gathering.evenings == 5
  expect life.book.jokes[0].circle == gathering.guests
  expect life.friends.map(friend => friend.evenings_given) == [2, 0, 2, 0]
  expect life.friends.map(friend => friend.feelings.size) == [2, 1, 1, 0]
}

test "strangers have to be introduced, and only once" {
  var life = Life(1)
  expect life.gather(plan_for(life, :visit, [0, 2])) fails Obstacle.strangers(_, _)
  expect life.gather(plan_for(life, :introduction, [0, 1])) fails Obstacle.nobody_to_introduce
  _ = life.gather(plan_for(life, :introduction, [0, 2]))
  expect life.gather(plan_for(life, :introduction, [0, 2])) fails Obstacle.nobody_to_introduce
  expect life.gather(plan_for(life, :visit, [0, 2])).guests.size == 2
}

test "a gathering that nobody accepts, or that you can't afford, doesn't happen" {
  var life = Life(1)
  expect life.gather(plan_for(life, :trip, [0])) fails Obstacle.nobody_can_come
  expect life.gather(plan_for(life, :visit, [])) fails Obstacle.nobody_can_come

  for i in 0..13 { _ = life.gather(plan_for(life, :visit, [i % 4])) }
  expect life.calendar.evenings_left() == 1
  expect life.gather(plan_for(life, :visit, [1])) fails Obstacle.too_dear
}

test "nothing more happens at ninety" {
  var life = Life(1)
  for _ in 0..70 { life.turn_year() }
  expect life.age() == 90
  expect life.turn_year() fails Obstacle.life_is_over
  expect life.gather(plan_for(life, :visit, [0])) fails Obstacle.life_is_over
}
