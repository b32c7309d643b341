// The map of where your friends live. Pressing a friend adds them to your plan.
import icons { Icon }
import ../art/seating { Point, map_height, map_width, seats_for, site_of }
import ../game { Game }
import ../session
import ../rules/friend { Friend }
import ../rules/people { Person }
import ../rules/towns { Town }
import ../wording { closeness, evenings }
import ./cameo { Cameo }
import ./landscape { Landscape, Skylines }

fn across(point: Point) -> F64 { F64(point.x) * 100.0 / F64(map_width) }
fn down(point: Point) -> F64 { F64(point.y) * 100.0 / F64(map_height) }

pub view FriendMap(game: Game, invited: [Person]) {
  live living = game.life.friends.filter(friend => not friend.is_gone)
  live seats = seats_for(@living)

  <section class="map" aria-label="Your friends">
    <svg class="ground" viewBox="0 0 {map_width} {map_height}" aria-hidden="true">
      <Landscape/>
      <Neighborhoods friends={@living} seats={@seats}/>
      <Skylines/>
    </svg>
    for town in Town.all {
      <TownLabel
        town={town}
        journey={game.life.you.journey_to(town)}
        is_empty={not @living.any(friend => friend.town == town)}
      />
    }
    for friend in @living key friend.person {
      seat = @seats.get(friend.person) else continue
      <Token game={game} friend={friend} seat={seat} invited={invited}/>
    }
  </section>
  <Legend shows_ties={not invited.is_empty()}/>
}

view Legend(shows_ties: Bool) {
  <ul class="legend">
    if shows_ties {
      <li>"With those you've asked:"</li>
      for tie in Tie.all { <li><TieBadge tie={tie}/>{tie.label}</li> }
    } else {
      <li><span class="ring"></span>"Fondness for you"</li>
      <li><Icon name={icons.moon}/>"Their free evenings"</li>
      <li><Icon name={icons.baby}/>"Small children"</li>
      <li><Icon name={icons.briefcase}/>"Heavy work"</li>
    }
  </ul>
}

// A pale patch that joins each town to those who live in it.
view Neighborhoods(friends: [Friend], seats: Map<Person, Point>) {
  <g class="neighborhoods">
    for friend in friends key friend.person {
      seat = seats.get(friend.person) else continue
      site = site_of(friend.town)
      <line x1={site.x} y1={site.y} x2={seat.x} y2={seat.y}/>
    }
  </g>
}

view TownLabel(town: Town, journey: Int, is_empty: Bool) {
  site = site_of(town)

  <p
    class="town"
    class.home={journey == 0}
    class.deserted={is_empty}
    style.left="{across(site)}%"
    style.top="{down(site)}%"
    style.order="{Int(town) * 2}"
  >
    <b>{town.title}</b>
    " "
    <small>
      if journey == 0 { "You live here" } else { "+{evenings(journey)}" }
    </small>
  </p>
}

// The thing most worth knowing about how a friend gets on with those who are invited.
table Tie | label: Str {
  avoids  | "Doesn't get on"
  unmet   | "Never met"
  adores  | "Adores"
}

fn tie_to(friend: Friend, invited: [Person]) -> Tie? {
  others = invited.filter(other => other != friend.person)
  if others.any(other => friend.feelings.get(other) == :avoids) { return :avoids }
  if others.any(other => not friend.has_met(other)) { return :unmet }
  if others.any(other => friend.feelings.get(other) == :adores) { :adores } else { none }
}

view TieBadge(tie: Tie) {
  <span class="tie tie-{tie.name}">
    match tie {
      :avoids => <Icon name={icons.zap}/>
      :unmet => <Icon name={icons.handshake}/>
      :adores => <Icon name={icons.heart}/>
    }
  </span>
}

view Token(game: Game, friend: Friend, seat: Point, invited: [Person]) {
  <button
    class="plain token"
    aria-label="Invite {friend.person.first_name}"
    aria-pressed={invited.has(friend.person)}
    data-tip="{closeness(friend.fondness)}, with {evenings(friend.evenings_left())} free. {friend.person.quirk}"
    style.left="{across(seat)}%"
    style.top="{down(seat)}%"
    style.order="{Int(friend.town) * 2 + 1}"
    on.click={session.toggle(friend.person)}
  >
    <span class="face">
      <Cameo game={game} person={friend.person}/>
      <svg class="fondness" viewBox="0 0 40 40" aria-hidden="true">
        <circle cx="20" cy="20" r="18.5" pathLength="100" stroke-dasharray="{friend.fondness} 100"/>
      </svg>
      if tie_to(friend, invited) is some(tie) { <TieBadge tie={tie}/> }
      if friend.burdens.has_children() {
        <span class="burden children"><Icon name={icons.baby}/></span>
      }
      if friend.burdens.has_work() {
        <span class="burden work"><Icon name={icons.briefcase}/></span>
      }
    </span>
    <span class="name" class.spent={not friend.has_time_for(:visit)}>
      "{friend.person.first_name} "
      <small><Icon name={icons.moon}/>"{friend.evenings_left()}"</small>
    </span>
  </button>
}
