// The news, in words.
import ./rules/fate { Meeting, News }
import ./rules/invitations { Invitation }
import ./rules/life { Entry, Life }
import ./rules/people { Person }
import ./wording { invitation_title }

// The news to show. The chronicle has all that happened, but work or children that end and begin
// again in one year are only told as beginning.
pub fn worth_telling(chronicle: [Entry]) -> List<Entry> {
  chronicle.filter(entry => match entry.news {
    :work_eases(person) => not chronicle.has(Entry { age: entry.age, news: :gets_busy(person) })
    :children_grow(person) => not chronicle.has(Entry { age: entry.age, news: :has_child(person) })
    else => true
  })
}

pub fn subject(news: News) -> Person {
  match news {
    :arrives(person, _) | :moves(person, _) => person
    :has_child(person) | :gets_busy(person) | :children_grow(person) | :work_eases(person) => person
    :retires(person) | :dies(person) | :marries(person) => person
  }
}

pub fn headline(news: News) -> Text {
  name = subject(news).first_name
  match news {
    :arrives(_, meeting) => arrival(name, meeting)
    :moves(_, town) => "{name} moves to {town.title}."
    :has_child(_) => "{name} has a baby, and far fewer evenings."
    :gets_busy(_) => "{name} is swallowed by work."
    :children_grow(_) => "{name} no longer needs a babysitter."
    :work_eases(_) => "{name} comes up for air at work."
    :retires(_) => "{name} retires, with evenings to spare."
    :dies(_) => "{name} has died."
    :marries(_) => "{name} is getting married."
  }
}

fn arrival(name: Str, meeting: Meeting) -> Text {
  match meeting {
    :through(friend) => "{friend.first_name} thinks you'd like {name}."
    :at_work => "You meet {name} at work."
    :next_door => "{name} moves in next door."
    :at_class => "You sit next to {name} at an evening class."
    :on_a_bench => "You keep sharing a park bench with {name}."
    :grown_up => "Your child {name} is grown, and might like to be asked round."
  }
}

// What has become of an invitation, by the time that you're this old.
pub fn outcome(invitation: Invitation, age: Int) -> Text {
  day = invitation_title(invitation)
  if invitation.is_open(age) { return "You're asked to {day}." }
  if invitation.attendance is none { "You missed {day}." } else { "You went to {day}." }
}

// A second line for the news that matters most.
pub fn aside(news: News, life: Life) -> Text {
  match news {
    :arrives(person, _) => person.quirk
    :dies(person) => legacy(person, life)
    else => ""
  }
}

fn legacy(person: Person, life: Life) -> Text {
  shared = life.book.jokes.filter(joke => joke.circle.has(person))
  if shared.is_empty() { return "You never did share a joke." }

  departed = life.departed()
  orphaned = shared.count(joke => joke.circle.all(other => departed.has(other)))
  together = "You shared {shared.size.with_noun("joke", "jokes")}"
  if orphaned == 0 { return "{together}, which others still know." }
  if orphaned == shared.size { return "{together}, which only you know now." }
  "{together}. Only you know {orphaned} of them now."
}
