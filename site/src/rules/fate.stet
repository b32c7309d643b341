// What happens to your friends, whatever you do.
import ./friend { Friend }
import ./luck { Seed }
import ./people { Person, your_child }
import ./towns { hometown }

// You begin with four acquaintances in your hometown, of whom only the first two know each other.
pub fn first_acquaintances(seed: Seed) -> List<Friend> {
  var rng = luck.dice(seed, :opening)
  people = rng.sample(Person.all.filter(person => person != your_child), 4)

  var friends = List<Friend>()
  for i, fondness in [38, 32, 28, 16] {
    friends.push(Friend(people[i], rng.between(19, 22), hometown, rng.between(8, 12), fondness))
  }

  friends[0].meet(people[1], :likes)
  friends[1].meet(people[0], :likes)
  friends
}
