import ../staging { tradition_of }

test "the longest neglected tradition is due first, and none twice in a year" {
  traditions = [
    tradition_of(:visit, [:ada], last_kept: 29),
    tradition_of(:visit, [:dev], last_kept: 30),
    tradition_of(:visit, [:wen], last_kept: 27),
  ]
  expect due(traditions, 30).map(plan => plan.invited) == [[:wen], [:ada]]
}

test "traditions go on without the dead, and merge if that makes them the same" {
  traditions = [
    tradition_of(:visit, [:ada, :dev], last_kept: 80),
    tradition_of(:visit, [:dev], last_kept: 80),
    tradition_of(:visit, [:ada], last_kept: 79),
  ]
  expect without(traditions, [:dev]) == [tradition_of(:visit, [:ada], last_kept: 80)]
}
