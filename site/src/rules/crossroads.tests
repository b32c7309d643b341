import ./friend { Burdens }

fn after_yes(crossroads: Crossroads) -> You {
  var you = You {}
  say_yes(edit you, crossroads, [])
  you
}

test "each yes changes just what was offered" {
  expect after_yes(:city_job) == You { town: :kingsbridge, burdens: Burdens { work: 4 } }
  expect after_yes(:child) == You { burdens: Burdens { children: 12 } }
  expect after_yes(:promotion) == You { is_well_off: true, burdens: Burdens { work: 8 } }
  expect after_yes(:retirement) == You { town: :saltby }
}

test "you retire to the other town where your living friends are fondest of you" {
  var friends = [
    Friend(:ada, 70, :larkfield, 8, 100),
    Friend(:dev, 70, :highcombe, 8, 30),
    Friend(:jun, 70, :highcombe, 8, 30),
    Friend(:wen, 70, :port_lumen, 8, 50),
  ]
  expect retirement_town(You {}, friends) == :highcombe
  friends[1].pass_away()
  expect retirement_town(You {}, friends) == :port_lumen
}
