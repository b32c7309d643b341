// A friend's own life, and how they answer when they're asked to a gathering.
import json { Json }
import ./people { Person }
import ./plan { Occasion }
import ./rulebook { can_be_believed, free_time, is_free, is_keen }
import ./towns { Town }

pub type Fondness = Int where 0 <= it <= 100

// How two friends get on. `pull` is added to their wish to come when the other is asked too.
pub table Feeling | pull: Int {
  adores          | 15
  likes           | 0
  avoids          | -45
}

pub Feeling is Json

// The years that are left of whatever eats someone's evenings.
pub data Burdens is Json { children: Int = 0, work: Int = 0 }

pub fn Burdens.has_children(self) -> Bool { @children > 0 }
pub fn Burdens.has_work(self) -> Bool { @work > 0 }

pub fn Burdens.a_year_later(self) -> Burdens {
  Burdens { children: max(@children - 1, 0), work: max(@work - 1, 0) }
}

pub type Reply = yes | gone | no_time | not_close_enough | put_off(by: List<Person>)

// The evenings that someone has for you in a year with no children or deadlines.
pub type Leisure = Int where 6 <= it <= 12

pub const retirement_age = 66

pub type Friend {
  pub readonly person: Person,
  pub readonly age: Int,
  pub readonly town: Town,
  pub readonly leisure: Leisure,
  pub readonly fondness: Fondness,
  // Everyone whom they have met.
  pub readonly feelings: Map<Person, Feeling> = Map(),
  pub readonly burdens: Burdens = Burdens {},
  pub readonly evenings_given: Int = 0,
  pub readonly years_unseen: Int = 0,
  pub readonly is_gone: Bool = false,
}
  // Nobody gives you more evenings than they have.
  claim 0 <= @evenings_given <= free_evenings(@leisure, @burdens, @age)
  // Feelings are about other people, so nothing puts a friend off seeing you alone.
  claim not @feelings.has(@person)

pub Friend is Json

pub fn Friend.new(
  person: Person,
  age: Int,
  town: Town,
  leisure: Leisure,
  fondness: Fondness,
) -> Friend {
  Friend { person, age, town, leisure, fondness }
}

// Even the busiest friend has time for one visit.
fn free_evenings(leisure: Leisure, burdens: Burdens, age: Int) -> Int {
  claim result >= Occasion.visit.guest_evenings

  var evenings: Int = leisure
  if burdens.has_children() { evenings -= 4 }
  if burdens.has_work() { evenings -= 3 }
  if age >= retirement_age { evenings += 4 }
  max(evenings, Occasion.visit.guest_evenings)
}

pub fn Friend.evenings_left(self) -> Int {
  claim result == free_time(self) - @evenings_given and result >= 0

  free_evenings(@leisure, @burdens, @age) - @evenings_given
}

pub fn Friend.has_time_for(self, occasion: Occasion) -> Bool {
  not @is_gone and @evenings_left() >= occasion.guest_evenings
}

pub fn Friend.has_met(self, other: Person) -> Bool { @feelings.has(other) }

// How much they want to come, which depends on you and on who else is asked.
pub fn Friend.keenness(self, company: [Person]) -> Int {
  @fondness + company.sum(other => @feelings.get(other)?.pull else 0)
}

// Anyone will see you alone, so a friendship that has lapsed can always be picked up again.
pub table keenness_needed(occasion: Occasion, is_alone: Bool) -> Int {
  :visit | true => 0
  :trip  | _    => 55
  _      | _    => 25
}

fn Friend.is_keen_on(self, occasion: Occasion, company: [Person]) -> Bool {
  claim result == is_keen(self, occasion, company)

  @keenness(company) >= keenness_needed(occasion, company.size <= 1)
}

// `company` is everyone who is asked and has the time, which may include this friend.
pub fn Friend.reply(self, occasion: Occasion, company: [Person]) -> Reply {
  claim (result == :yes) == (is_free(self, occasion) and is_keen(self, occasion, company))

  // Nobody who hardly likes you is dragged out in company, unless it's to see someone they adore.
  claim if result == :yes and @fondness < 20 and (company.size > 1 or occasion == :trip) {
    any other in company { @feelings.get(other) == :adores }
  }

  // The reason that's given for a no is true.
  claim (result == :gone) == @is_gone
  claim (result == :no_time) == (not @is_gone and not is_free(self, occasion))
  claim can_be_believed(result, self, occasion, company)
  claim if result is :put_off(named) {
    not named.is_empty() and named == company.filter(other => @feelings.get(other) == :avoids)
  }

  if @is_gone { return :gone }
  if not @has_time_for(occasion) { return :no_time }

  if @is_keen_on(occasion, company) { return :yes }

  avoided = company.filter(other => @feelings.get(other) == :avoids)
  the_rest = company.filter(other => @feelings.get(other) != :avoids)
  if @is_keen_on(occasion, the_rest) { :put_off(avoided) } else { :not_close_enough }
}

pub fn Friend.attend(edit self, occasion: Occasion) {
  proved require @has_time_for(occasion)
  claim @evenings_left() == old @evenings_left() - occasion.guest_evenings
  claim @fondness >= old @fondness

  @evenings_given += occasion.guest_evenings
  @fondness += (100 - @fondness) * occasion.warmth / 100
  @years_unseen = 0
}

// The fondness that they'd lose if you missed a day that mattered to them.
pub fn Friend.disappointment(self) -> Int { @fondness / 4 }

pub fn Friend.be_disappointed(edit self) { @fondness -= @disappointment() }

// Fondness fades a little every year, whether or not you met.
pub fn Friend.grow_older(edit self) {
  @evenings_given = 0
  @age += 1
  @years_unseen += 1
  @fondness -= @fondness / 12
  @burdens = @burdens.a_year_later()
}

// New children or work can only be taken on at the start of a year, before any evening is given.
pub fn Friend.take_on(edit self, burdens: Burdens) {
  require @evenings_given == 0

  @burdens = burdens
}

// First impressions last, so meeting someone again changes nothing.
pub fn Friend.meet(edit self, other: Person, feeling: Feeling) {
  claim @evenings_left() == old @evenings_left()

  if other != @person and not @has_met(other) { @feelings[other] = feeling }
}

pub fn Friend.move_to(edit self, town: Town) { @town = town }

pub fn Friend.pass_away(edit self) { @is_gone = true }
