// What the jokes are about. Each line in stories/ has a title and a story, in which {a} and {b}
// stand for two of the friends who were there.
import random
import ./rules/life { Life }
import ./rules/plan { Occasion }

pub data Story { title: Text, text: Text }

fn parse(file: Str) -> List<Story> {
  file.lines().map(line => {
    (title, text) = line.cut('|')
    Story { title: title.trim(), text: (text else panic("a story has no text")).trim() }
  })
}

const visits_file: Str = embed "stories/visits.txt"
const introductions_file: Str = embed "stories/introductions.txt"
const trips_file: Str = embed "stories/trips.txt"

const visits = parse(visits_file)
const introductions = parse(introductions_file)
const trips = parse(trips_file)

table stories_for(occasion: Occasion) -> [Story] {
  :visit        => visits
  :introduction => introductions
  :trip         => trips
}

// Each life goes through the stories in its own order. One that uses them all up goes on to
// sequels.
pub fn story_of(life: Life, position: Int) -> Story {
  joke = life.book.jokes[position]
  stories = stories_for(joke.occasion)
  var order = List.filled_by(stories.size, i => i), rng = random.new(life.seed)
  rng.shuffle(edit order)

  earlier = life.book.jokes[..position].count(other => other.occasion == joke.occasion)
  story = stories[order[earlier % stories.size]]
  part = earlier / stories.size + 1

  // An introduction is usually of whoever joined your life last.
  people = joke.circle
  a = if joke.occasion == :introduction { people.size - 1 } else { position % people.size }
  text = story.text
    .replace(`{a}`, people[a].first_name)
    .replace(`{b}`, people[(a + 1) % people.size].first_name)

  if part == 1 { return Story { title: story.title, text } }
  Story { title: "{story.title}, part {part}", text: "It happened again. {text}" }
}
