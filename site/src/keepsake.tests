import ./art/looks { Look }
import ./helpers { two_circles_at }

test "the file has every crease in its circle's color, a key, and a name that can't break it" {
  file = keepsake(Game { name: "<Sam & co>", look: Look {}, life: two_circles_at(90) })
  expect file.split_text("class='crease'").list().size - 1 == 4
  expect file.contains("fill='#1f77b4'><title>Crow&#39;s feet, from Jun, since you were 24.")
  expect file.contains(`<circle cx="609" cy="204" r="9" fill="#1f77b4"/>`)
  expect file.contains(">Otto and Kofi</text>") and file.contains(">150 laughs, led by ")
  expect file.contains("&lt;Sam &amp; co&gt;, at ninety")
}

test "a name that was pasted with a control character still makes a file that opens" {
  // Word processors copy a line break as U+000B, which XML forbids.
  file = keepsake(Game { name: "Sam\u{b}Lee", look: Look {}, life: two_circles_at(90) })
  expect not file.contains("\u{b}") and file.contains("Lee, at ninety")
}
