import ./days { adas_wedding, go_to, invitation_to }
import ./rules/friend { Friend }
import ./rules/player { lived_until }
import ./staging { late_hugo, staged }

test "no two stories share a title, and only an introduction's needs a second friend" {
  all = visits + introductions + trips + weddings + birthdays
  expect Set.of(all.map(story => story.title)).size == all.size
  expect all.all(story => story.text.contains(`{a}`))
  expect not (visits + trips + weddings + birthdays).any(story => story.text.contains(`{b}`))
}

test "each joke in a long life has its own title, and is about someone who was there" {
  life = lived_until(90, 1)
  var titles = Set<Text>()
  for i, joke in life.book.jokes {
    story = story_of(life, i)
    titles.add(story.title)
    expect joke.circle.any(person => story.text.contains(person.first_name))
    expect not story.text.contains(`{`)
  }

  expect titles.size == life.book.jokes.size
}

test "once the 45 stories for visits are used up, the next joke is a sequel to the first" {
  expect visits.size == 45
  joke = Joke { circle: [:ada], occasion: :visit, born: 20, last_told: 20, laughs: 1 }
  life = staged(50, [Friend(:ada, 50, :larkfield, 8, 50)], jokes: List.filled(46, joke))
  first = story_of(life, 0)
  expect story_of(life, 45)
    == Story { title: "{first.title}, part 2", text: "It happened again. {first.text}" }
}

test "an introduction's story isn't about two guests who had already met" {
  var life = Life(1)
  _ = life.gather(life.plan_with([:otto, :mateo], :visit))

  // Otto knows both of them, so only Kofi and Mateo are being introduced.
  gathering = life.gather(life.plan_with([:otto, :kofi, :mateo], :visit))
  expect gathering.plan.occasion == :introduction and gathering.guests.size == 3
  text = story_of(life, 1).text
  expect text.contains("Kofi") and text.contains("Mateo") and not text.contains("Otto")
}

test "whoever is introduced, the story names two who had never met" (seed: u8) {
  set_time_limit(120s)
  var life = lived_until(each(20, 31), seed), rng = random.new(seed)
  for _ in 0..8 {
    was = copy life
    asked = rng.sample(life.friends.map(friend => friend.person), 4)
    gathering = life.gather(life.plan_with(asked, :visit)) catch _ { continue }
    if gathering.plan.occasion != :introduction { continue }

    text = story_of(life, life.book.jokes.size - 1).text
    named = was.friends.filter(friend => text.contains(friend.person.first_name))
    expect named.size == 2 and not named[0].has_met(named[1].person)
    expect named.all(friend => gathering.guests.has(friend.person))
  }
}

test "a wedding's story is one of its own, and is about the host" {
  var life = adas_wedding()
  _ = go_to(edit life, :ada)
  told = story_of(life, 0)
  expect weddings.any(story => story.text.replace(`{a}`, "Ada") == told.text)
}

test "an introduction's story goes by who had met at a funeral before it, and not after" {
  living = [Person.ada, :dev, :wen].map(person => Friend(person, 78, :larkfield, 8, 100))
  hugo = late_hugo(78)
  funeral = invitation_to(:funeral, hugo, [:ada, :wen])
  var life = staged(78, living + [hugo], invitations: [funeral])
  var plans = [life.plan_with([:ada, :dev, :wen], :visit), funeral.plan()]
  is_funeral_first = each(false, true)
  if is_funeral_first { plans.reverse() }
  for plan in plans { _ = life.gather(plan) }
  expect cast_of(life, 0) == (:wen, if is_funeral_first { :dev } else { :ada })
}
