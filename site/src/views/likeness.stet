import browser
import ../art/face { Mood, crease_color, face }
import ../art/lines { Line }
import ../art/looks { Look }
import ./drawing { Shapes }

// The crease that's right under a pointer, if any is.
fn crease_under(pointer: PointerEvent) -> Int? {
  element = document.element_from_point(pointer.client_x, pointer.client_y)
  element?.closest(".crease")?.get_attribute("data-crease")?.to_int()
}

// Your face in an oval frame. The lines of the `lit_circles` stand out from the rest. `on.point` is
// told which crease the pointer is on, and `on.pick` which was clicked or tapped.
pub view Likeness(
  look: Look,
  age: Int,
  lines: [Line],
  mood: Mood = :smiling,
  is_colored: Bool = false,
  lit_circles: [Int] = [],
  on.point: Int?,
  on.pick: Int,
) {
  live is_any_lit = lines.any(line => lit_circles.has(line.circle))

  // The crease that the press under way will pick. A press calls these three functions in order,
  // and relies on that: the pointer goes down, the crease hears the click, and the click then
  // bubbles up to the frame. A click that's on no crease skips the second.
  var pressed: Int? = none

  // A browser hands a tap to whichever crease it likes best nearby, and moves its click there too.
  // Only the press still says where the finger was.
  fn begin_press(pointer: PointerEvent) {
    @pressed = if pointer.touch or pointer.pen { crease_under(pointer) } else { none }
    if @pressed is some(crease) { on.point(crease) }
  }

  // The click's own crease counts for a mouse, and for a finger that came down on none.
  fn fall_back_on(clicked: Int) {
    if @pressed is none { @pressed = clicked }
  }

  fn finish_press() {
    if @pressed.take() is some(crease) { on.pick(crease) } else { on.point(none) }
  }

  // Creases lie close together, so a quick press on the next one mustn't pass for a double press.
  <div
    class="frame"
    role="presentation"
    data-allow-double-press=""
    on.pointerdown={begin_press(event)}
    on.pointercancel={if @pressed.take() is not none { on.point(none) }}
    on.click={finish_press()}
  >
    <svg
      viewBox="-190 -5 380 475"
      role="img"
      aria-label="Your face at {age}, with {lines.size.with_noun("crease", "creases")}"
    >
      <Shapes shapes={face(look, age, mood)}/>
      for line in lines {
        is_lit = lit_circles.has(line.circle)
        shows_color = is_lit or is_colored
        is_pale = is_colored and @is_any_lit and not is_lit
        <g
          class="crease"
          role="presentation"
          class.colored={shows_color}
          class.lit={is_lit}
          class.pale={is_pale}
          data-crease={line.crease}
          data-allow-double-press=""
          on.pointerenter={on.point(line.crease)}
          on.pointerleave={on.point(none)}
          on.click={fall_back_on(line.crease)}
        >
          <path class="reach" d={line.path}/>
          <path class="halo" d={line.path}/>
          <path
            class="ink"
            d={line.path}
            style.color="{if shows_color { line.color } else { crease_color(look) }}"
            opacity={if is_pale { 0.5 } else if shows_color { 1.0 } else { line.opacity() }}
          />
        </g>
      }
    </svg>
  </div>
}
