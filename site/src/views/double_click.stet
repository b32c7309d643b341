// Years and evenings can't be had back, so a double click or tap on a button that spends them
// counts once. The buttons share this guard, since a press may move another under the pointer.

// When a guarded button was last clicked or tapped, whether or not that counted.
var last_clicked: F64? = none

// Notes a click, and returns whether to act on it. A key makes a click whose count is 0.
pub fn should_count(click: PointerEvent) -> Bool {
  if click.click_count == 0 { return true }

  previous = copy @last_clicked
  @last_clicked = click.time_stamp
  not (previous is some(time) and is_repeat(click.click_count, click.time_stamp - time))
}

// Whether a click, this many milliseconds after the last, is the rest of a double click or tap. The
// browser's count isn't enough, since it starts again if a finger lands a little to one side. But
// it knows when someone has set their double clicks to be slow.
fn is_repeat(click_count: Int, gap: F64) -> Bool {
  gap < if click_count > 1 { 900.0 } else { 500.0 }
}

// Someone whose double clicks are set to be slow can still end a year every second.
expect is_repeat(2, 800.0) and not is_repeat(1, 800.0) and not is_repeat(2, 1000.0)
