fn ada(fondness: Fondness) -> Friend {
  var friend = Friend { person: :ada, age: 30, town: :larkfield, leisure: 8, fondness }
  friend.feelings[:cleo] = :adores
  friend.feelings[:dev] = :likes
  friend.feelings[:hugo] = :avoids
  friend
}

test "anyone will see you alone, but company and trips take some fondness" {
  expect ada(0).reply(:visit, [:ada]) == :yes
  expect ada(24).reply(:visit, [:ada, :dev]) == :not_close_enough
  expect ada(25).reply(:visit, [:ada, :dev]) == :yes
  expect ada(24).reply(:introduction, [:ada, :wen]) == :not_close_enough
  expect ada(54).reply(:trip, [:ada]) == :not_close_enough
  expect ada(55).reply(:trip, [:ada]) == :yes
}

test "who else is asked can win a friend over, or put them off" {
  expect ada(40).reply(:trip, [:ada, :cleo]) == :yes
  expect ada(69).reply(:visit, [:ada, :hugo]) == :put_off([:hugo])
  expect ada(70).reply(:visit, [:ada, :hugo]) == :yes
  expect ada(10).reply(:visit, [:ada, :hugo]) == :put_off([:hugo])
  expect ada(10).reply(:visit, [:ada, :dev, :hugo]) == :not_close_enough
  expect ada(10).reply(:introduction, [:ada, :hugo]) == :not_close_enough
}

test "the fondest friend says no once their evenings are gone, until next year" {
  var friend = ada(100)
  friend.attend(:trip)
  expect friend.reply(:trip, [:ada]) == :no_time
  friend.attend(:visit)
  expect friend.evenings_left() == 1
  expect friend.reply(:visit, [:ada]) == :no_time
  friend.grow_older()
  expect friend.evenings_left() == 8
}

test "children and work take evenings away, and retirement gives some back" {
  expect Friend { ..ada(50), burdens: Burdens { children: 2 } }.evenings_left() == 4
  expect Friend { ..ada(50), burdens: Burdens { work: 2 } }.evenings_left() == 5
  expect Friend { ..ada(50), burdens: Burdens { children: 2, work: 2 } }.evenings_left() == 2
  expect Friend { ..ada(50), age: 66 }.evenings_left() == 12
}

test "fondness grows with a visit, and fades with a year" {
  var friend = ada(50)
  friend.attend(:visit)
  expect friend.fondness == 58
  friend.grow_older()
  expect friend.fondness == 54
}

test "a trip brings you closest, and any gathering ends the years unseen" {
  (occasion, fondness) =
    each((Occasion.visit, 58), (Occasion.introduction, 56), (Occasion.trip, 67))
  var friend = Friend { ..ada(50), years_unseen: 3 }
  friend.attend(occasion)
  expect friend.fondness == fondness and friend.years_unseen == 0
  friend.grow_older()
  expect friend.years_unseen == 1
}

test "a friend's day takes two evenings and a keenness of 25, even of its only guest" {
  occasion = each(Occasion.wedding, Occasion.birthday, Occasion.funeral)
  expect ada(24).reply(occasion, [:ada]) == :not_close_enough
  expect ada(25).reply(occasion, [:ada]) == :yes

  var friend = ada(60)
  friend.attend(occasion)
  expect friend.evenings_left() == 6 and friend.fondness == 66
}
