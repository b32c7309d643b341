import ../art/face { Mood, crease_color, face }
import ../art/lines { Line }
import ../art/looks { Look }
import ./drawing { Shapes }

// Your face in an oval frame. The lines of the circles in the `spotlight` stand out from the rest.
// The handlers are told which crease the pointer is on.
pub view Likeness(
  look: Look,
  age: Int,
  lines: [Line],
  mood: Mood = :smiling,
  is_colored: Bool = false,
  spotlight: [Int] = [],
  on.point: Int?,
  on.pick: Int,
) {
  <div class="frame">
    <svg
      viewBox="-190 -5 380 475"
      role="img"
      aria-label="Your face at {age}, with {lines.size.with_noun("crease", "creases")}"
    >
      <Shapes shapes={face(look, age, mood)}/>
      for line in lines {
        is_lit = spotlight.has(line.circle)
        shows_color = is_lit or (is_colored and spotlight.is_empty())
        <g
          class="crease"
          role="presentation"
          class.colored={shows_color}
          class.lit={is_lit}
          on.pointerenter={on.point(line.crease)}
          on.pointerleave={on.point(none)}
          on.click={on.pick(line.crease)}
        >
          <path class="reach" d={line.path}/>
          <path class="halo" d={line.path}/>
          <path
            class="ink"
            d={line.path}
            style.color="{if shows_color { line.color } else { crease_color(look) }}"
            opacity={if shows_color { 1.0 } else { line.opacity() }}
          />
        </g>
      }
    </svg>
  </div>
}
