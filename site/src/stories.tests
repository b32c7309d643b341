import ./rules/player { lived_until }

test "no two stories share a title, and only an introduction's needs a second friend" {
  all = visits + introductions + trips
  expect Set.of(all.map(story => story.title)).size == all.size
  expect all.all(story => story.text.contains(`{a}`))
  expect not (visits + trips).any(story => story.text.contains(`{b}`))
}

test "each joke in a long life has its own title, and is about someone who was there" {
  life = lived_until(90, 1)
  var titles = Set<Text>()
  for i, joke in life.book.jokes {
    story = story_of(life, i)
    titles.add(story.title)
    expect joke.circle.any(person => story.text.contains(person.first_name))
    expect not story.text.contains(`{`)
  }

  expect titles.size == life.book.jokes.size
}
