import ./player { lived_until }

test "the first ideas are to see the friendliest acquaintance, and to introduce two others" {
  expect ideas_for(Life(1)) == [
    Idea { reason: :neglected, plan: Plan { occasion: :visit, invited: [:otto] } },
    Idea { reason: :never_met, plan: Plan { occasion: :introduction, invited: [:otto, :mateo] } },
  ]
}

test "every idea can be carried out, and pays at least what it says" {
  life = lived_until(each(24, 45, 80), each(1, 2))
  expect not ideas_for(life).is_empty()
  for idea in ideas_for(life) {
    var tried = copy life
    gathering = tried.gather(idea.plan)
    expect gathering.guests == idea.plan.invited
    if idea.reason is :ripe_jokes(laughs) { expect gathering.laughs() >= laughs }
  }
}
