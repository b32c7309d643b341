// The circles of friends that have marked your face, as the mirror and the portrait list them.
import ../art/lines { color_of, feature_of }
import ../rules/creases { Circle }
import ../rules/life { Life }
import ../wording { laughs, names }

// The positions of the circles that have a crease, with the most laughs first.
pub fn marking(circles: [Circle]) -> List<Int> {
  List
    .filled_by(circles.size, i => i)
    .filter(i => not circles[i].creases.is_empty())
    .sorted_by(i => -circles[i].laughs)
}

// Says where one crease came from.
pub fn provenance(life: Life, position: Int) -> Text {
  crease = life.creases[position]
  "{feature_of(position).title}, from {names(crease.circle)}, since you were {crease.age}."
}

pub view CircleLabel(circle: Circle, circles: [Circle]) {
  <svg class="thread" viewBox="0 0 24 24" aria-hidden="true">
    <path
      d="M2 17Q10 -1 22 9Q11 7 2 17zM6 23Q13 9 22 17Q14 15 6 23z"
      fill="{color_of(circle, circles)}"
    />
  </svg>
  <span class="words">
    "{names(circle.people)} "
    <small>"{laughs(circle.laughs)} · {circle.creases.size.with_noun("crease", "creases")}"</small>
  </span>
}
