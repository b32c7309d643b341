// The joke that you stand up and tell at a funeral.
import json
import ../days { go_to, invitation_to, mourning, old_joke, three_jokes }
import ../staging { staged }
import ./calendar { Gathering }
import ./life { Life }
import ./people { Person }

fn visit(edit life: Life, people: [Person]) -> Gathering {
  life.gather(life.plan_with(people, :visit))
}

// Each joke's position, and its laughs.
fn paid(day: Gathering) -> List<(Int, Int)> { day.retold.map(it => (it.joke, it.laughs)) }

test "the eulogy is the dead friend's best joke, and is paid once, to its own circle" {
  var life = mourning(three_jokes())
  day = go_to(edit life, :hugo)
  expect day.eulogy == 0 and paid(day) == [(0, 48), (1, 8), (2, 4)]
  expect day.laughs() == 60 and day.evenings == 4
  expect life.book.jokes.map(joke => (joke.laughs, joke.retellings))
    == [(948, 1), (308, 1), (1004, 1)]
  expect life.circles()[0].people == [:hugo, :ada] and life.circles()[0].laughs == 948
}

test "a eulogy's laughs draw a crease for its circle" {
  var life = mourning([old_joke([:hugo, :ada], :visit, 60, 4)])
  expect paid(go_to(edit life, :hugo)) == [(0, 8)]
  expect life.creases.map(crease => crease.circle) == [[:hugo, :ada]]
}

test "a eulogy only pays for the friends who came" {
  var life = mourning(three_jokes(), is_dev_busy: true)
  expect life.friend(:dev)?.evenings_left() == 1
  day = go_to(edit life, :hugo)
  expect day.guests == [:ada] and day.eulogy == 0 and paid(day) == [(0, 24), (2, 2)]
}

test "an earlier telling doesn't lessen a eulogy, but a eulogy lessens a later telling" {
  var life = mourning(three_jokes())
  expect visit(edit life, [:ada]).new_joke is none
  expect paid(go_to(edit life, :hugo)) == [(0, 48), (1, 8), (2, 1)]
  after = visit(edit life, [:ada])
  expect after.eulogy is none and paid(after) == [(0, 1), (2, 1)]
}

test "a eulogy doesn't need more than half of its joke's people, though a later visit does" {
  var life = mourning([old_joke([:hugo, :ada, :esme, :kofi], :visit, 30, 500)])
  day = go_to(edit life, :hugo)
  expect day.eulogy == 0 and paid(day) == [(0, 20)]
  life.turn_year()
  expect life.departed() == [:hugo]
  later = visit(edit life, [:ada, :dev])
  expect later.guests == [:ada, :dev] and later.retold == []
}

test "a tie for the eulogy goes to the joke that began first, even within a year" {
  var life =
    mourning([old_joke([:hugo, :ada], :visit, 35, 500), old_joke([:hugo, :dev], :visit, 45, 500)])
  day = go_to(edit life, :hugo)
  expect day.eulogy == 0 and paid(day) == [(0, 20), (1, 8)]

  life = mourning(List.filled(2, old_joke([:hugo, :ada], :visit, 35, 500)))
  expect paid(go_to(edit life, :hugo)) == [(0, 20), (1, 10)]
}

test "one joke can be the eulogy at two funerals in a year" {
  var life = mourning([old_joke([:hugo, :ada, :esme], :visit, 30, 500)], dead: [:hugo, :esme])
  for mourned in [Person.hugo, :esme] {
    day = go_to(edit life, mourned)
    expect day.eulogy == 0 and paid(day) == [(0, 20)]
  }

  expect life.book.jokes[0].laughs == 540 and life.book.jokes[0].retellings == 2
}

test "the eulogy is chosen by the laughs so far, which an earlier gathering can change" {
  var life =
    mourning([old_joke([:hugo, :ada], :trip, 25, 500), old_joke([:hugo, :dev], :visit, 70, 500)])
  expect life.eulogy([:ada, :dev], :hugo) == 0
  _ = visit(edit life, [:dev])
  day = go_to(edit life, :hugo)
  expect day.eulogy == 1 and paid(day)[..2] == [(0, 24), (1, 4)]
}

test "a joke that no guest knows isn't retold, so the eulogy is the best that one does" {
  circle: List<Person> = each([:hugo], [:hugo, :kofi])
  best = old_joke(circle, :trip, 20, 5000)
  var life = mourning([best] + three_jokes())
  day = go_to(edit life, :hugo)
  expect day.eulogy == 1 and paid(day) == [(1, 48), (2, 8), (3, 4)] and life.book.jokes[0] == best

  life = mourning([best, old_joke([:ada, :dev], :visit, 60, 1000)])
  without = go_to(edit life, :hugo)
  expect without.eulogy is none and paid(without) == [(1, 4)] and life.book.jokes[0] == best
}

test "a funeral that you miss has no eulogy" {
  var life = mourning(three_jokes())
  life.turn_year()
  expect life.book.jokes == three_jokes() and life.invitations[0].attendance is none
}

test "a wedding or a birthday has no eulogy, and pays the host's jokes as usual" {
  friends = mourning([]).friends
  invitation = invitation_to(each(:wedding, :birthday), friends[1], [:ada, :dev])
  var life = staged(78, friends, jokes: three_jokes(), invitations: [invitation])
  day = go_to(edit life, :ada)
  expect day.eulogy is none and paid(day) == [(0, 12), (1, 4), (2, 4)]
}

test "a saved eulogy is refused unless it's a funeral's, and one of its jokes" {
  var life = mourning(three_jokes())
  _ = go_to(edit life, :hugo)
  _ = visit(edit life, [:ada])
  saved = json.encode(life)
  expect json.decode<Life>(saved) == life

  (sound, damaged) = each(
    (`"evenings":3,`, `"evenings":3,"eulogy":0,`),
    (`}],"eulogy":0`, `}],"eulogy":3`),
    (`"started_a_joke":false,"eulogy":0`, `"started_a_joke":false,"eulogy":9`),
  )
  expect saved.contains(sound) and json.try_decode<Life>(saved.replace(sound, damaged)) is none
}
