fn visiting(invited: List<Person>, last_kept: Int) -> Tradition {
  Tradition { plan: Plan { occasion: :visit, invited }, last_kept }
}

test "the longest neglected tradition is due first, and none twice in a year" {
  traditions = [visiting([:ada], 29), visiting([:dev], 30), visiting([:wen], 27)]
  expect due(traditions, 30).map(plan => plan.invited) == [[:wen], [:ada]]
}

test "traditions go on without the dead, and merge if that makes them the same" {
  traditions = [visiting([:ada, :dev], 80), visiting([:dev], 80), visiting([:ada], 79)]
  expect without(traditions, [:dev]) == [visiting([:ada], 80)]
}
