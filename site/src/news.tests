import ./rules/player { lived_until }
import ./staging { two_circles_at }

test "a death is told with the jokes that it leaves behind" {
  life = lived_until(90, 1)
  for person in life.departed() {
    shared = life.book.jokes.count(joke => joke.circle.has(person))
    opening = if shared == 0 { "You never did" } else { "You shared {shared} joke" }
    expect aside(:dies(person), life).starts_with(opening)
  }

  expect not life.departed().is_empty()
}

test "a joke is only yours alone once all of its friends have died" {
  expect aside(:dies(:otto), two_circles_at(80, departed: [:otto]))
    == "You shared 1 joke, which others still know."
  expect aside(:dies(:otto), two_circles_at(80, departed: [:otto, :kofi]))
    == "You shared 1 joke, which only you know now."
}

expect headline(:arrives(:wen, :through(:ada))) == "Ada thinks you'd like Wen."
expect headline(:moves(:dev, :port_lumen)) == "Dev moves to Port Lumen."

test "a close friend who never had a joke isn't mourned as a stranger" {
  // Dev comes twelve times, but every evening goes to Wen's old joke.
  var life = Life(22)
  _ = life.gather(life.plan_with([:wen], :visit))
  for _ in 0..6 {
    life.turn_year()
    for _ in 0..2 {
      expect life.gather(life.plan_with([:wen, :dev], :visit)).guests.has(:dev)
    }
  }

  expect life.friend(:dev)?.fondness == 78
  expect aside(:dies(:dev), life) == "You never did share a joke."
}

test "whoever dies, the notice says just what the joke book bears out" {
  set_time_limit(120s)
  life = lived_until(each(21, 85), each(1, 2, 8, 29))
  living = life.friends.filter(friend => not friend.is_gone).map(friend => friend.person)
  for friend in life.friends {
    shared = life.book.jokes.filter(joke => joke.circle.has(friend.person))
    lost = shared.count(joke => not living.any(person => joke.circle.has(person)))
    opening = "You shared {shared.size.with_noun("joke", "jokes")}"
    expect aside(:dies(friend.person), life) == match (lost, shared.size - lost) {
      (0, 0) => "You never did share a joke."
      (0, _) => "{opening}, which others still know."
      (_, 0) => "{opening}, which only you know now."
      else => "{opening}. Only you know {lost} of them now."
    }
  }
}
