// One whole life. Everything that the player can do is a method here.
import json { Json }
import random { Rng }
import ./bill { You }
import ./calendar { Calendar, Gathering }
import ./creases { Circle, Crease, circles, etch, is_true_to, max_creases }
import ./crossroads { Crossroads, child_grown_at, say_yes }
import ./fate { Meeting, News }
import ./friend { Friend, Reply }
import ./invitations { Attendance, Invitation, disappoint, invitations_for, mark_attended }
import ./jokes { JokeBook, Reunion, Telling, new_joke_chance }
import ./luck { Seed }
import ./outlook {
  Obstacle, Outlook, Shortfall, company, is_coming, outlook_for, shortfall_of, strangers_among,
}
import ./people { Person }
import ./plan { Occasion, Plan }
import ./rulebook {
  accepting, accepts, asked_and_free, can_be_believed, can_be_held, free_time, is_answered_by,
  is_eulogy, is_free, is_known_to, laughs_lived, laughs_shown, lists_what_is_paid, pay, price,
  price_of, time_at, time_for,
}
import ./traditions { Tradition, due, mark_kept, repeat_of, without }

pub data Entry is Json { age: Int, news: News }

pub type Life {
  pub readonly seed: Seed,
  pub readonly friends: List<Friend>,
  pub readonly you: You = You {},
  pub readonly calendar: Calendar = Calendar(),
  pub readonly book: JokeBook = JokeBook(),
  pub readonly creases: List<Crease> = [],
  pub readonly traditions: List<Tradition> = [],
  pub readonly chronicle: List<Entry> = [],
  // Whether you said yes, at each crossroads that you have passed.
  pub readonly choices: Map<Crossroads, Bool> = Map(),
  // All that you've ever had.
  pub readonly invitations: List<Invitation> = [],
}
  // Every crease can be traced to a circle of friends with whom you share a joke.
  // allow(slow-guard): There are at most forty creases.
  claim every crease in @creases {
    any joke in @book.jokes { joke.circle == crease.circle }
  }
  claim @creases.size <= max_creases
  // A crease never goes, and never changes hands.
  claim every method {
    @creases.size >= old @creases.size and every i, crease in old @creases { @creases[i] == crease }
  }
  // Nor does a joke.
  claim every method {
    @book.jokes.size >= old @book.jokes.size
      and every i, joke in old @book.jokes { @book.jokes[i].circle == joke.circle }
  }
  // Nor is it given another beginning, on which its pay depends.
  claim every method {
    every i, joke in old @book.jokes {
      @book.jokes[i].born == joke.born and @book.jokes[i].occasion == joke.occasion
    }
  }
  // Only laughter draws a crease.
  claim every method { has_earned_its_creases(old self, self) }
  // Every laugh in the book was had at a gathering.
  claim @book.jokes.sum(joke => joke.laughs) == laughs_lived(@calendar)
  // Whatever one of this year's gatherings retold, it had a guest who knows that joke.
  // allow(slow-guard): A year has at most forty gatherings, of up to five guests.
  claim every gathering in @calendar.this_year {
    every telling in gathering.retold {
      0 <= telling.joke < @book.jokes.size
        and telling.laughs > 0
        and is_known_to(@book.jokes[telling.joke], gathering.guests)
    }
  }
  // A eulogy that's remembered is one of your jokes.
  // allow(slow-guard): A friend has at most six days to ask you to.
  claim every invitation in @invitations {
    if invitation.attendance?.eulogy is some(i) { 0 <= i < @book.jokes.size }
  }
  // Nobody is your friend twice over, with two lots of evenings.
  // allow(slow-guard): There are only twenty-one people to meet.
  claim every later in 0..@friends.size {
    every earlier in 0..later { @friends[earlier].person != @friends[later].person }
  }
  // Each of this year's gatherings still counts against its guests' evenings.
  // allow(slow-guard): A year has at most forty gatherings.
  claim every friend in @friends {
    time_at(@calendar.this_year, friend.person) <= friend.evenings_given
  }
  // Only your friends come to them.
  // allow(slow-guard): The same.
  claim every gathering in @calendar.this_year {
    every guest in gathering.guests {
      any friend in @friends { friend.person == guest }
    }
  }
  // A friend is never forgotten, the dead stay dead, and only a new year brings anyone more time.
  claim every method {
    @friends.size >= old @friends.size and every i, friend in old @friends {
      @friends[i].person == friend.person and (@friends[i].is_gone or not friend.is_gone)
    }
  }
  claim every pub method {
    @age() > old @age()
      or every i, friend in old @friends { @friends[i].evenings_left() <= friend.evenings_left() }
  }
  // Only ending a year brings new evenings, and a year that has ended is never rewritten.
  claim every method except [turn_year, drift] { @age() == old @age() }
  claim every method {
    @calendar.past.size >= old @calendar.past.size
      and every i, year in old @calendar.past { @calendar.past[i] == year }
  }
  // An invitation never changes, except that you may go to it once, in its own year.
  claim every method {
    @invitations.size >= old @invitations.size and every i, was in old @invitations {
      @invitations[i].age == was.age
        and @invitations[i].plan() == was.plan()
        and (@invitations[i].attendance == was.attendance or was.is_open(old @age()))
    }
  }
  // Nothing goes to one for you, such as a tradition or a year that you drift through.
  claim every method except [gather] {
    every i, invitation in @invitations {
      if i < old @invitations.size {
        invitation == old @invitations[i]
      } else {
        invitation.attendance is none
      }
    }
  }
  // One only comes as a year begins, and never at ninety.
  claim every pub method {
    every i in old @invitations.size..@invitations.size {
      old @age() < @invitations[i].age <= min(@age(), 89)
    }
  }
  // An evening that's spent stays spent.
  claim every method {
    @age() > old @age()
      or (@age() == old @age() and @calendar.evenings_left() <= old @calendar.evenings_left())
  }

pub Life is Json

spec fn has_earned_its_creases(was: Life, now: Life) -> Bool {
  laughs = now.book.jokes.sum(joke => joke.laughs)
  count = now.creases.size
  laughs >= was.book.jokes.sum(joke => joke.laughs)
    and (count == was.creases.size or laughs >= 12 * count * count)
}

pub fn Life.new(seed: Seed) -> Life {
  claim result.age() == 20 and result.calendar.evenings_left() == 40
  claim result.friends.size == 4 and result.book.jokes.is_empty()

  Life { seed, friends: fate.first_acquaintances(seed) }
}

pub fn Life.age(self) -> Int { @calendar.age() }

pub fn Life.friend(self, person: Person) -> read Friend? {
  @friends.first_where(friend => friend.person == person)
}

pub fn Life.circles(self) -> List<Circle> {
  claim every circle in result {
    is_true_to(circle, @book.jokes, @creases) and circle.jokes.size > 0
  }

  // No crease is left off the portrait.
  claim every i in 0..@creases.size {
    any circle in result { circle.creases.has(i) }
  }

  circles(@book.jokes, @creases)
}

pub fn Life.departed(self) -> List<Person> {
  @friends.filter(friend => friend.is_gone).map(friend => friend.person)
}

// The choice that's waiting for an answer, if there is one.
pub fn Life.crossroads(self) -> Crossroads? {
  claim if result is some(waiting) { @age() is 27 | 32 | 43 | 67 and not @choices.has(waiting) }

  Crossroads.all.first_where(
    crossroads => crossroads.age == @age() and not @choices.has(crossroads)
  )
}

pub fn Life.open_invitations(self) -> List<Invitation> {
  @invitations.filter(invitation => invitation.is_open(@age()))
}

// You can plan what you like of your own, but a friend's day takes its open invitation.
fn Life.is_entitled_to(self, plan: Plan) -> Bool {
  claim result
    == (plan.host is none
      or any invitation in @invitations { is_answered_by(invitation, plan, @age()) })

  plan.host is none or @open_invitations().any(invitation => invitation.plan() == plan)
}

// Why no evening can be spent and no year can end just now.
fn Life.pause(self) -> Obstacle? {
  if @calendar.is_over() { return :life_is_over }
  if @crossroads() is not none { :undecided } else { none }
}

// The plan for these people. It's an introduction if any of them are strangers, and otherwise the
// visit or trip that you prefer. They're always listed in one order, so that plans can be compared.
pub fn Life.plan_with(self, people: [Person], preferred: Occasion) -> Plan {
  claim every person: Person {
    result.invited.has(person)
      == (people.has(person)
        and any friend in @friends { friend.person == person and not friend.is_gone })
  }

  asked = @friends.filter(friend => people.has(friend.person) and not friend.is_gone)
  occasion: Occasion = if strangers_among(asked) is not none {
    :introduction
  } else if preferred == :trip {
    :trip
  } else {
    :visit
  }

  Plan { occasion, invited: asked.map(friend => friend.person) }
}

pub fn Life.reply(self, friend: Friend, plan: Plan) -> Reply {
  claim if plan.invited.has(friend.person) { (result == :yes) == accepts(friend, @friends, plan) }
  claim can_be_believed(result, friend, plan.occasion, asked_and_free(@friends, plan))

  // They name all whom they avoid who are asked and have the time, in your friends' order.
  claim if result is :put_off(named) {
    named == asked_and_free(@friends, plan).filter(other => friend.feelings.get(other) == :avoids)
  }

  friend.reply(plan.occasion, company(@friends, plan))
}

pub fn Life.outlook(self, plan: Plan) -> Outlook {
  // The planner is told the truth, even about a plan that can't be held.
  claim result.guests == accepting(@friends, plan).map(friend => friend.person)
  claim result.bill.total() == price_of(@you, @friends, plan)

  var outlook = outlook_for(@you, @friends, @calendar.evenings_left(), plan)
  if not @is_entitled_to(plan) { outlook.obstacle = :not_invited }
  if @pause() is some(reason) { outlook.obstacle = reason }
  outlook
}

fn Life.reunion(self, guests: [Person], mourned: Person?) -> Reunion {
  claim result.age == @age() and result.guests == guests and result.mourned == mourned
  claim every person: Person {
    result.departed.has(person)
      == any friend in @friends { friend.person == person and friend.is_gone }
  }

  Reunion { age: @age(), guests, departed: @departed(), mourned }
}

// The jokes that would come up with these guests, with the best first. `mourned` is whose funeral
// it is.
pub fn Life.tellings(self, guests: [Person], mourned: Person? = none) -> List<Telling> {
  claim lists_what_is_paid(result, @book.jokes, @reunion(guests, mourned))

  @book.tellings(@reunion(guests, mourned))
}

// The position of the joke that would be the eulogy. It's one of the tellings.
pub fn Life.eulogy(self, guests: [Person], mourned: Person?) -> Int? {
  claim every i: Int {
    (result == i) == is_eulogy(i, @book.jokes, @reunion(guests, mourned))
  }

  @book.eulogy(@reunion(guests, mourned))
}

// Spends the evenings with whoever accepts. To go to a friend's day, pass its invitation's plan.
//
// The claims go by subject: refusals, the guests, the price, the jokes, the eulogy, the invitation,
// the creases and the year's record. `outlook` is what the player was shown beforehand.
pub fn Life.gather(edit self, plan: Plan) -> Gathering fails Obstacle {
  spec outlook = old @outlook(plan)
  spec together = old @reunion(outlook.guests, plan.mourned())

  // REFUSALS. It's refused just when the player was told so, and the rules say so. That changes
  // nothing.
  claim succeeds == (outlook.obstacle is none)
  claim succeeds
    == (old @age() < 90
      and old @crossroads() is none
      and old @is_entitled_to(plan)
      and can_be_held(old @you, old @friends, old @calendar.evenings_left(), plan))

  claim if fails { identical(self, old self) }

  // THE GUESTS are those who were promised, and just those who accept by the rules. So nobody is
  // made to come who wasn't asked, has died or has no time.
  claim if succeeds { result.guests == outlook.guests }
  claim if succeeds {
    result.guests == accepting(old @friends, plan).map(friend => friend.person)
  }

  // There are at most five, and only a funeral can have none.
  claim if succeeds {
    result.guests.size <= 5 and (result.guests.size >= 1 or plan.occasion == :funeral)
  }

  // Those who come give up their own evenings, and nobody else does.
  claim if succeeds {
    every i, friend in old @friends {
      @friends[i].evenings_left() == friend.evenings_left() - time_taken(friend, old @friends, plan)
    }
  }

  // THE PRICE is the one that was promised, and the one in the rules. It comes out of your year.
  claim if succeeds { result.evenings == outlook.bill.total() }
  claim if succeeds { result.evenings == price_of(old @you, old @friends, plan) }
  claim if succeeds {
    @calendar.evenings_left() == old @calendar.evenings_left() - result.evenings
  }

  // THE JOKES that are paid are the eulogy, and every one that enough of its people are there for.
  claim if succeeds {
    every i, joke in old @book.jokes {
      @book.jokes[i].laughs == joke.laughs + pay(i, old @book.jokes, together)
    }
  }

  // The player is shown just those.
  claim if succeeds { lists_what_is_paid(result.retold, old @book.jokes, together) }

  // No joke counts as retold twice, and none that's paid goes uncounted.
  claim if succeeds {
    every i, joke in old @book.jokes {
      @book.jokes[i].retellings
        == joke.retellings + if @book.jokes[i].laughs > joke.laughs { 1 } else { 0 }
    }
  }

  // One new joke begins at most, and the player is shown it. A wedding always starts one, and a
  // funeral never does.
  claim if succeeds {
    match result.new_joke {
      some(telling) => telling.joke == old @book.jokes.size
        and @book.jokes.size == telling.joke + 1
        and telling.laughs == @book.jokes[telling.joke].laughs
      none => @book.jokes.size == old @book.jokes.size
    }
  }

  claim if succeeds and plan.occasion == :wedding { result.new_joke is not none }
  claim if succeeds and plan.occasion == :funeral { result.new_joke is none }

  // An old joke changes only if a friend who knows it came, and a new one belongs to those who
  // came.
  claim if succeeds {
    every i, joke in @book.jokes {
      if i < old @book.jokes.size {
        joke == old @book.jokes[i] or any person in joke.circle { result.guests.has(person) }
      } else {
        joke.circle == result.guests
      }
    }
  }

  // The book records when and how a joke really began, and when it was last told.
  claim if succeeds {
    every i, joke in @book.jokes {
      if i >= old @book.jokes.size {
        joke.occasion == plan.occasion and joke.born == @age() and joke.last_told == @age()
      } else if pay(i, old @book.jokes, together) > 0 {
        joke.last_told == @age()
      } else {
        joke.last_told == old @book.jokes[i].last_told
      }
    }
  }

  // THE EULOGY is the one that was promised, and the one in the rules. It's paid with the jokes.
  claim if succeeds { result.eulogy == old @eulogy(outlook.guests, plan.mourned()) }
  claim if succeeds {
    every i: Int {
      (result.eulogy == i) == is_eulogy(i, old @book.jokes, together)
    }
  }

  // Only a funeral has one. It's a joke that the dead friend knew, and that you aren't alone in
  // knowing there, and it's among those that were retold.
  claim if succeeds and result.eulogy is some(i) {
    plan.occasion == :funeral
      and 0 <= i < old @book.jokes.size
      and (any person in @book.jokes[i].circle { plan.host?.person == person })
      and is_known_to(@book.jokes[i], result.guests)
      and any telling in result.retold { telling.joke == i }
  }

  // The funeral's invitation remembers it.
  claim if succeeds {
    every i, invitation in old @invitations {
      if is_answered_by(invitation, plan, @age()) {
        @invitations[i].attendance is some(day) and day.eulogy == result.eulogy
      }
    }
  }

  // THE INVITATION that you go to is used up, and no other changes.
  claim if succeeds and plan.host is not none { not @is_entitled_to(plan) }
  claim every i, invitation in old @invitations {
    @invitations[i] == invitation or is_answered_by(invitation, plan, @age())
  }

  // THE CREASES that it draws are dated this year, and none that's due is left out.
  claim every i in old @creases.size..@creases.size { @creases[i].age == @age() }
  claim if succeeds and @creases.size < 40 {
    @book.jokes.sum(joke => joke.laughs) < 12 * (@creases.size + 1) * (@creases.size + 1)
  }

  // THE YEAR'S RECORD gains just this gathering, under this plan.
  claim if succeeds { @calendar.this_year == old @calendar.this_year + [result] }
  claim if succeeds { result.plan == plan }

  Outlook { guests, bill, obstacle } = @outlook(plan)
  if obstacle is some(reason) { fail reason }

  prove every friend in @friends { guests.has(friend.person) == accepts(friend, @friends, plan) }
  prove every guest in guests {
    any friend in @friends { friend.person == guest }
  }

  proof no_more_come_than_are_asked(@friends, plan)

  reunion = @reunion(guests, plan.mourned())
  retold = @tellings(guests, mourned: plan.mourned())
  eulogy = @eulogy(guests, plan.mourned())
  var gathering = Gathering { plan, guests, evenings: bill.total(), retold, eulogy }
  is_inspired = @is_inspired(gathering)
  attendance = Attendance {
    guests,
    jokes_before: @book.jokes.size,
    started_a_joke: is_inspired,
    eulogy,
  }

  @book.retell(reunion)
  if is_inspired { gathering.new_joke = @book.coin(plan.occasion, reunion) }
  prove @book.jokes.sum(joke => joke.laughs) == laughs_lived(@calendar) + laughs_shown(gathering)
  etch(edit @creases, @book.jokes, reunion.age)
  bring_together(edit @friends, plan, guests, @seed)

  // That changes nobody's name, so all of this year's guests are still your friends.
  prove every guest in guests {
    any friend in @friends { friend.person == guest }
  }

  prove every earlier in @calendar.this_year {
    every guest in earlier.guests {
      any friend in @friends { friend.person == guest }
    }
  }

  mark_kept(edit @traditions, gathering, reunion.age)
  mark_attended(edit @invitations, plan, reunion.age, attendance)
  @calendar.spend(gathering)
  gathering
}

proof fn no_more_come_than_are_asked(friends: [Friend], plan: Plan) {
  require friends.all_distinct(friend => friend.person)
  claim accepting(friends, plan).size <= plan.invited.size
  claim asked_and_free(friends, plan).size <= plan.invited.size

  pigeonhole(accepting(friends, plan), friend => friend.person, plan.invited)
  pigeonhole(asked_and_free(friends, plan), person => person, plan.invited)
}

spec fn time_taken(friend: Friend, friends: [Friend], plan: Plan) -> Int {
  if accepts(friend, friends, plan) { time_for(plan.occasion) } else { 0 }
}

// Whether a gathering that's about to be held will start a new joke.
fn Life.is_inspired(self, gathering: Gathering) -> Bool {
  var rng = luck.dice(@seed, :gathering(@age(), @calendar.this_year.size))
  rng.below(100) < new_joke_chance(gathering.plan.occasion, gathering.retold.size)
}

// Each guest gives up their evenings, grows fonder of you, and meets the others.
fn bring_together(edit friends: [Friend], plan: Plan, guests: [Person], seed: Seed) {
  claim every i, friend in old friends {
    friends[i].evenings_left() == friend.evenings_left() - time_taken(friend, old friends, plan)
      and friends[i].evenings_given == friend.evenings_given + time_taken(friend, old friends, plan)
  }

  claim every was in old friends {
    any friend in friends { friend.person == was.person }
  }

  others = company(friends, plan)
  for edit friend in friends {
    if not is_coming(friend, plan, others) { continue }
    friend.attend(plan.occasion)
    for guest in guests {
      friend.meet(guest, luck.chemistry(seed, friend.person, guest))
    }
  }
}

pub fn Life.has_tradition(self, plan: Plan) -> Bool {
  @traditions.any(tradition => tradition.plan == plan)
}

// Makes a tradition of one of this year's gatherings, unless it was a friend's day.
pub fn Life.start_tradition(edit self, gathering: Gathering) {
  claim if gathering.plan.occasion is :wedding | :birthday | :funeral { identical(self, old self) }

  if gathering.plan.occasion.has_host { return }
  plan = repeat_of(gathering)
  if @has_tradition(plan) or not @calendar.this_year.has(gathering) { return }
  @traditions.push(Tradition { plan, last_kept: @age() })
}

pub fn Life.end_tradition(edit self, plan: Plan) {
  @traditions.retain(tradition => tradition.plan != plan)
}

// The gatherings that traditions held, and what stopped the others when their turn came.
pub data Round { held: List<Gathering> = [], shortfalls: Map<Plan, Shortfall> = Map() }

// Holds each tradition that's due. One that can't be held is simply missed this year.
fn Life.keep_traditions(edit self) -> Round {
  var round = Round {}
  for plan in due(@traditions, @age()) {
    // An earlier one may have brought just these people together.
    if not due(@traditions, @age()).has(plan) { continue }
    gathering = @gather(plan) catch _ {
      shortfall = shortfall_of(@you, @friends, @calendar.evenings_left(), plan) else continue
      round.shortfalls[plan] = shortfall
      continue
    }

    round.held.push(gathering)
  }

  round
}

// What would become of your traditions, if the year ended now.
pub fn Life.rehearse_traditions(self) -> Round {
  var rehearsal = copy self
  rehearsal.keep_traditions()
}

// The gatherings that they would hold.
pub fn Life.pencilled_in(self) -> List<Gathering> { @rehearse_traditions().held }

// The invitations that you could go to now, but couldn't after this plan.
pub fn Life.put_out_of_reach_by(self, plan: Plan) -> List<Invitation> {
  in_reach = @open_invitations().filter(it => it.plan() != plan and @can_go_to(it))
  if in_reach.is_empty() { return [] }

  var rehearsal = copy self
  _ = rehearsal.gather(plan) catch _ { return [] }
  in_reach.filter(invitation => not rehearsal.can_go_to(invitation))
}

fn Life.can_go_to(self, invitation: Invitation) -> Bool {
  @outlook(invitation.plan()).obstacle is none
}

// The fondness that each friend would lose over this invitation, if the year ended now.
pub fn Life.cost_of_missing(self, invitation: Invitation) -> List<(Person, Int)>? {
  // There's no figure until the year can end, since a choice can change which traditions are kept.
  claim (result is none) == (@age() == 90 or @crossroads() is not none)

  if @pause() is not none { return none }
  var rehearsal = copy self
  _ = rehearsal.keep_traditions()
  invitation.expecting_you()
    .filter_map(person => (person, try rehearsal.friend(person)?.disappointment()))
}

// Keeps your traditions with the evenings that are left, misses any invitations that are still
// open, and begins the next year.
pub fn Life.turn_year(edit self) fails Obstacle {
  claim fails == (old @age() == 90 or old @crossroads() is not none)
  claim if fails { identical(self, old self) }
  claim if succeeds { @age() == old @age() + 1 and @calendar.evenings_left() == 40 }

  // Your friends get a whole new year too.
  claim if succeeds and @age() < 90 {
    every friend in @friends { friend.is_gone or friend.evenings_given == 0 }
  }

  if @pause() is some(reason) { fail reason }
  _ = @keep_traditions()
  missed = @open_invitations()
  disappoint(edit @friends, missed)
  @calendar.turn()
  @you.burdens = @you.burdens.a_year_later()
  if not @calendar.is_over() { @hear_news() }
}

// Turns up to this many years, but stops at one that deserves your attention.
pub fn Life.drift(edit self, years: Int) {
  claim @age() <= old @age() + max(years, 0)

  // You never drift past an invitation that you haven't seen.
  claim every i in old @invitations.size..@invitations.size { @invitations[i].is_open(@age()) }

  for _ in 0..years {
    invariant @invitations.size == old @invitations.size

    @turn_year() catch _ { return }
    if @chronicle.any(entry => entry.age == @age() and entry.news.is_momentous()) { return }
    if not @open_invitations().is_empty() { return }
  }
}

fn Life.hear_news(edit self) {
  proved require @calendar.this_year.is_empty()
  claim every friend in @friends { friend.is_gone or friend.evenings_given == 0 }

  var rng = luck.dice(@seed, :year(@age()))
  for news in fate.age_friends(edit @friends, edit rng) { @record(news) }
  if fate.meeting_at(@age(), @friends, edit rng) is some(meeting) { @welcome(meeting, edit rng) }
  if @age() == child_grown_at and @choices.get(:child) == true { @welcome(:grown_up, edit rng) }
  for news in fate.weddings(@seed, @friends) { @record(news) }
  @traditions = without(@traditions, @departed())

  heard = @chronicle.filter(entry => entry.age == @age()).map(entry => entry.news)
  @invitations += invitations_for(@age(), @friends, heard, @book.jokes)
}

fn Life.welcome(edit self, meeting: Meeting, edit rng: Rng) {
  claim fate.only_adds_newcomers(old @friends, @friends)

  news = fate.welcome(edit @friends, meeting, @age(), @you.town, edit rng) else return
  @record(news)
}

fn Life.record(edit self, news: News) {
  claim identical(@friends, old @friends)

  @chronicle.push(Entry { age: @age(), news })
}

// Answers a crossroads. This does nothing unless it's the one that's waiting.
pub fn Life.choose(edit self, crossroads: Crossroads, is_yes: Bool) {
  if @crossroads() != crossroads { return }
  @choices[crossroads] = is_yes
  if not is_yes { return }

  say_yes(edit @you, crossroads, @friends)
  if crossroads == :city_job {
    var rng = luck.dice(@seed, :colleagues)
    for _ in 0..2 { @welcome(:at_work, edit rng) }
  }
}

// However the evenings were counted along the way, a friend has never been at more of this year's
// gatherings than they had time for.
pub proof fn nobody_gives_more_than_they_have(life: Life) {
  claim every friend in life.friends {
    time_at(life.calendar.this_year, friend.person) <= free_time(friend)
  }
}

// No friendship is lost for good. However distant a friend has grown, and wherever they live,
// twelve evenings are enough to see them alone.
pub proof fn anyone_with_time_will_see_you(life: Life, position: Int, plan: Plan) {
  require 0 <= position < life.friends.size

  spec friend = life.friends[position]

  require plan.occasion == :visit and plan.invited == [friend.person]
  require not friend.is_gone and friend.evenings_left() >= 2

  claim can_be_held(life.you, life.friends, 12, plan)

  no_more_come_than_are_asked(life.friends, plan)
  prove price(life.you, :visit, [friend]) <= 12
}
