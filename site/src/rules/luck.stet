// All chance comes from a life's seed, so reloading the page can't change how something turns out.
import random { Rng }
import ./friend { Feeling }
import ./people { Person }

pub type Seed = u32

// Each question has its own stream of numbers, so asking one doesn't change the answer to another.
pub type Question =
  | opening
  | year(age: Int)
  | colleagues
  | gathering(age: Int, number: Int)
  | chemistry(Person, Person)
  | wedding(Person)

pub fn dice(seed: Seed, question: Question) -> Rng {
  index = match question {
    :opening => 0
    :colleagues => 1
    :year(age) => age
    :gathering(age, number) => 10_000 + age * 100 + number
    :chemistry(a, b) => 20_000 + min(Int(a), Int(b)) * 100 + max(Int(a), Int(b))
    :wedding(person) => 30_000 + Int(person)
  }

  random.stream(seed, index)
}

// How two people will get on once they've met, which is the same for both of them.
pub fn chemistry(seed: Seed, a: Person, b: Person) -> Feeling {
  var rng = dice(seed, :chemistry(a, b))
  match rng.below(100) {
    0..=29 => :adores
    30..=84 => :likes
    else => :avoids
  }
}

// The age at which someone marries, if they ever do.
pub fn wedding_age(seed: Seed, person: Person) -> Int? {
  claim if result is some(age) { 25 <= age <= 45 }

  var rng = dice(seed, :wedding(person))
  if rng.below(3) < 2 { rng.between(25, 45) } else { none }
}
