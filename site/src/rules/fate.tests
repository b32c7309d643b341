import random

// The news that's owed for the difference between a friend last year and now, worked out from the
// friend alone.
fn news_owed(was: Friend, now: Friend) -> List<News> {
  person = now.person
  if was.is_gone { return [] }
  if now.is_gone { return [:dies(person)] }

  var owed = List<News>()
  if now.age == 66 { owed.push(:retires(person)) }
  if was.burdens.children == 1 { owed.push(:children_grow(person)) }
  if was.burdens.work == 1 { owed.push(:work_eases(person)) }
  if now.town != was.town { owed.push(:moves(person, now.town)) }
  if now.burdens.children > was.burdens.children { owed.push(:has_child(person)) }
  if now.burdens.work > was.burdens.work { owed.push(:gets_busy(person)) }
  owed
}

test "the news tells all that happens to a friend, and nothing else" (seed: Seed) {
  var friends = [Friend(:ada, 20, hometown, 8, 50)], rng = random.new(seed)
  for _ in 0..70 {
    was = copy friends[0]
    news = age_friends(edit friends, edit rng)
    expect news == news_owed(was, friends[0])
  }
}

test "a friend whose children and work let up in the same year has both in the news" {
  var friend = Friend(:ada, 45, hometown, 8, 50)
  friend.take_on(Burdens { children: 1, work: 1 })
  expect milestones(friend) == [:children_grow(:ada), :work_eases(:ada)]
}

test "children take twelve years, work three to seven, and nobody dies before 67" (seed: Seed) {
  var friends = [Friend(:ada, 20, hometown, 8, 50)], rng = random.new(seed)
  for _ in 0..70 {
    was = copy friends[0].burdens
    news = age_friends(edit friends, edit rng)
    now = friends[0].burdens
    expect now.children == if news.has(:has_child(:ada)) { 12 } else { max(was.children - 1, 0) }
    expect if news.has(:gets_busy(:ada)) {
      3 <= now.work <= 7
    } else {
      now.work == max(was.work - 1, 0)
    }

    expect not friends[0].is_gone or friends[0].age >= 67
  }
}

test "a friend's friend lives in their town, and the two adore each other" (seed: Seed) {
  var friends: List<Friend> = [Friend(:ada, 30, :saltby, 8, 70), Friend(:dev, 30, hometown, 8, 70)]
  var rng = random.new(seed)
  news = welcome(edit friends, :through(:ada), 30, hometown, edit rng)
  newcomer = friends[2]
  expect news == :arrives(newcomer.person, :through(:ada)) and newcomer.town == :saltby
  expect newcomer.feelings.get(:ada) == :adores and newcomer.feelings.size == 1
  expect friends[0].feelings.get(newcomer.person) == :adores and friends[1].feelings.is_empty()
}

test "your child only grows up once" {
  var friends = List<Friend>(), rng = random.new(1)
  expect welcome(edit friends, :grown_up, 50, hometown, edit rng) == :arrives(:robin, :grown_up)
  expect welcome(edit friends, :grown_up, 50, hometown, edit rng) is none and friends.size == 1
}
