// Which creases are lit, on the portrait and in the mirror, and why. Circles are given by their
// position in a life's list of circles.
import ../art/lines { Line }
import ../rules/creases { Circle, part_of }
import ../rules/people { Person }

// What has the light for a moment.
pub data Pointing {
  // The crease that the mouse is on, or that a finger last tapped.
  crease: Int? = none,
  // The circle whose row in the list is being pointed at.
  row: Int? = none,
}

// What keeps the light when the pointer has moved on: a circle that's open in the list, or a
// friend, but never both. Only the portrait makes a choice.
//
// It has plain fields, and is kept apart from Pointing, so that the list only redraws the rows that
// open or close.
pub data Choice { circle: Int? = none, friend: Person? = none }
  where circle is none or friend is none

// The circles whose creases are lit. Pointing borrows the light from a choice, and gives it back.
// A crease comes before a row, so that the one that's named is always lit.
pub fn lit_circles(
  pointing: Pointing,
  choice: Choice,
  lines: [Line],
  circles: [Circle],
) -> List<Int> {
  if pointing.line(lines) is some(line) { return [line.circle] }
  if pointing.row is some(circle) { return [circle] }
  if choice.circle is some(circle) { return [circle] }
  if choice.friend is some(person) { part_of(person, circles).circles } else { [] }
}

// The crease that the caption traces to its circle. The lines are in their creases' order.
pub fn Pointing.line(self, lines: [Line]) -> read Line? { lines.get(try @crease) }

// Opens a crease's circle. A finger has already left the crease by the time that it clicks, so this
// points at it again.
pub fn choose_crease(edit pointing: Pointing, edit choice: Choice, line: Line) {
  pointing.crease = line.crease
  choice = Choice { circle: line.circle }
}

// Opens a circle, or closes it. A crease that was tapped would keep the light, so it's let go.
pub fn toggle_circle(edit pointing: Pointing, edit choice: Choice, circle: Int) {
  pointing.crease = none
  choice = if choice.circle == circle { Choice {} } else { Choice { circle } }
}

// A key can pick a friend while the mouse rests on a crease or a row, so both are let go.
pub fn choose_friend(edit pointing: Pointing, edit choice: Choice, friend: Person?) {
  pointing = Pointing {}
  choice = Choice { friend }
}
