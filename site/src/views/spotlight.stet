// Which creases are lit, on the portrait and in the mirror, and why. Circles are given by their
// position in a life's list of circles.
import ../art/lines { Line }
import ../rules/creases { Circle, part_of }
import ../rules/people { Person }

// One circle that's open in the list, or one friend. Choosing either gives up the other.
type Choice = circle(Int) | friend(Person)

pub type Spotlight {
  // The crease that the mouse is on, or that a finger last tapped.
  crease: Int? = none,
  // The circle whose row in the list is being pointed at.
  row: Int? = none,
  // This stays when the pointer has moved on. Only the portrait has one.
  choice: Choice? = none,
}

pub fn Spotlight.new() -> Spotlight { Spotlight {} }

// The circles whose creases are lit. Pointing borrows the light from a choice, and gives it back.
// A crease comes before a row, so that the one that's named is always lit.
pub fn Spotlight.lit_circles(self, lines: [Line], circles: [Circle]) -> List<Int> {
  if @named_line(lines) is some(line) { return [line.circle] }
  if @row is some(circle) { return [circle] }

  match @choice {
    some(:circle(circle)) => [circle]
    some(:friend(person)) => part_of(person, circles).circles
    none => []
  }
}

// The crease that the caption traces to its circle.
pub fn Spotlight.named_line(self, lines: [Line]) -> read Line? {
  lines.first_where(line => line.crease == @crease)
}

pub fn Spotlight.open_circle(self) -> Int? {
  if @choice is some(:circle(circle)) { circle } else { none }
}

pub fn Spotlight.chosen_friend(self) -> Person? {
  if @choice is some(:friend(person)) { person } else { none }
}

pub fn Spotlight.point_at_crease(edit self, crease: Int?) { @crease = crease }
pub fn Spotlight.point_at_row(edit self, circle: Int?) { @row = circle }

// Opens a crease's circle. A finger has already left the crease by the time that it clicks, so this
// points at it again.
pub fn Spotlight.choose_crease(edit self, line: Line) {
  @crease = line.crease
  @choice = :circle(line.circle)
}

// Opens a circle, or closes it. A crease that was tapped would keep the light, so it's let go.
pub fn Spotlight.toggle_circle(edit self, circle: Int) {
  @crease = none
  @choice = if @open_circle() == circle { none } else { :circle(circle) }
}

// A key can pick a friend while the mouse rests on a crease or a row, so both are let go.
pub fn Spotlight.choose_friend(edit self, friend: Person?) {
  @crease = none
  @row = none
  @choice = friend.map(person => Choice.friend(person))
}
