import ./rules/player { lived_until }

test "no two stories share a title, and only an introduction's needs a second friend" {
  all = visits + introductions + trips + weddings + birthdays
  expect Set.of(all.map(story => story.title)).size == all.size
  expect all.all(story => story.text.contains(`{a}`))
  expect not (visits + trips + weddings + birthdays).any(story => story.text.contains(`{b}`))
}

test "each joke in a long life has its own title, and is about someone who was there" {
  life = lived_until(90, 1)
  var titles = Set<Text>()
  for i, joke in life.book.jokes {
    story = story_of(life, i)
    titles.add(story.title)
    expect joke.circle.any(person => story.text.contains(person.first_name))
    expect not story.text.contains(`{`)
  }

  expect titles.size == life.book.jokes.size
}

test "an introduction's story isn't about two guests who had already met" {
  var life = Life(1)
  _ = life.gather(life.plan_with([:otto, :mateo], :visit))

  // Otto knows both of them, so only Kofi and Mateo are being introduced.
  gathering = life.gather(life.plan_with([:otto, :kofi, :mateo], :visit))
  expect gathering.plan.occasion == :introduction and gathering.guests.size == 3
  text = story_of(life, 1).text
  expect text.contains("Kofi") and text.contains("Mateo") and not text.contains("Otto")
}

test "whoever is introduced, the story names two who had never met" (seed: u8) {
  set_time_limit(120s)
  var life = lived_until(each(20, 31), seed), rng = random.new(seed)
  for _ in 0..8 {
    was = copy life
    asked = rng.sample(life.friends.map(friend => friend.person), 4)
    gathering = life.gather(life.plan_with(asked, :visit)) catch _ { continue }
    if gathering.plan.occasion != :introduction { continue }

    text = story_of(life, life.book.jokes.size - 1).text
    named = was.friends.filter(friend => text.contains(friend.person.first_name))
    expect named.size == 2 and not named[0].has_met(named[1].person)
    expect named.all(friend => gathering.guests.has(friend.person))
  }
}
