// A circle of friends, as the mirror and the portrait list it.
import ../art/lines { color_of }
import ../rules/creases { Circle }
import ../wording { laughs, names }

pub view CircleLabel(circle: Circle, circles: [Circle]) {
  <svg class="thread" viewBox="0 0 24 24" aria-hidden="true">
    <path
      d="M2 17Q10 -1 22 9Q11 7 2 17zM6 23Q13 9 22 17Q14 15 6 23z"
      fill="{color_of(circle, circles)}"
    />
  </svg>
  <span class="words">
    "{names(circle.people)} "
    <small>"{laughs(circle.laughs)} · {circle.creases.size.with_noun("crease", "creases")}"</small>
  </span>
}
