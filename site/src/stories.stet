// What the jokes are about. Each line in stories/ has a title and a story, in which {a} and {b}
// stand for two of the friends who were there. At a wedding or a birthday, {a} is the host.
import random
import ./rules/jokes { Joke }
import ./rules/life { Life }
import ./rules/people { Person }
import ./rules/plan { Occasion }

pub data Story { title: Text, text: Text }

fn parse(file: Str) -> List<Story> {
  file.lines().map(line => {
    (title, text) = line.cut('|')
    Story { title: title.trim(), text: (text else panic("a story has no text")).trim() }
  })
}

const visits_file: Str = embed "stories/visits.txt"
const introductions_file: Str = embed "stories/introductions.txt"
const trips_file: Str = embed "stories/trips.txt"
const weddings_file: Str = embed "stories/weddings.txt"
const birthdays_file: Str = embed "stories/birthdays.txt"

const visits = parse(visits_file)
const introductions = parse(introductions_file)
const trips = parse(trips_file)
const weddings = parse(weddings_file)
const birthdays = parse(birthdays_file)

table stories_for(occasion: Occasion) -> [Story] {
  :visit        => visits
  :introduction => introductions
  :trip         => trips
  :wedding      => weddings
  :birthday     => birthdays
  :funeral      => panic("no joke begins at a funeral")
}

// Whether two friends knew each other before the joke at this position began. The first two always
// have, and so has anyone with the friend who brought them. Everyone else meets at an introduction,
// which always starts a joke, or on a friend's day, which may not.
fn had_met(life: Life, position: Int, earlier: Person, later: Person) -> Bool {
  (earlier, later) == (life.friends[0].person, life.friends[1].person)
    or life.chronicle.any(entry => entry.news == :arrives(later, :through(earlier)))
    or life.book.jokes[..position].any(joke => joke.circle.has(earlier) and joke.circle.has(later))
    or life.invitations.any(invitation => {
      day = invitation.attendance else return false
      day.jokes_before <= position and day.guests.has(earlier) and day.guests.has(later)
    })
}

// The friend on whose day the joke at this position began, if it was anyone's.
fn host_of(life: Life, position: Int) -> Person? {
  life.invitations.first_where(invitation => {
    invitation.attendance is some(day) and day.started_a_joke and day.jokes_before == position
  })?.host.person
}

// Who a joke's story is about. For an introduction it's two who were strangers, beginning with
// whoever joined your life last. Other stories only need one friend.
fn cast_of(life: Life, position: Int) -> (Person, Person) {
  Joke { circle, occasion, .. } = life.book.jokes[position]
  if occasion != :introduction {
    friend = host_of(life, position) else circle[position % circle.size]
    return (friend, friend)
  }

  for i, later in reverse circle {
    for earlier in circle[..i] {
      if not had_met(life, position, earlier, later) { return (later, earlier) }
    }
  }

  panic("an introduction has strangers")
}

// Each life goes through the stories in its own order. One that uses them all up goes on to
// sequels.
pub fn story_of(life: Life, position: Int) -> Story {
  joke = life.book.jokes[position]
  stories = stories_for(joke.occasion)
  var order = List.filled_by(stories.size, i => i), rng = random.new(life.seed)
  rng.shuffle(edit order)

  earlier = life.book.jokes[..position].count(other => other.occasion == joke.occasion)
  story = stories[order[earlier % stories.size]]
  part = earlier / stories.size + 1

  (a, b) = cast_of(life, position)
  text = story.text.replace(`{a}`, a.first_name).replace(`{b}`, b.first_name)

  if part == 1 { return Story { title: story.title, text } }
  Story { title: "{story.title}, part {part}", text: "It happened again. {text}" }
}
