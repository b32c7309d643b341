import ./art/looks { Look }
import ./helpers { two_circles_at }

test "the file has every crease in its circle's color, a key, and a name that can't break it" {
  file = keepsake(Game { name: "<Sam & co>", look: Look {}, life: two_circles_at(90) })
  expect file.split_text("class='crease'").list().size - 1 == 4
  expect file.contains("fill='#1f77b4'><title>Crow&#39;s feet, from Jun, since you were 24.")
  expect file.contains(`<circle cx="609" cy="204" r="9" fill="#1f77b4"/>`)
  expect file.contains(">Otto and Kofi</text>") and file.contains(">150 laughs, led by ")
  expect file.contains("&lt;Sam &amp; co&gt;, at ninety")
}

test "a name that was pasted with a control character still makes a file that opens" {
  // Word processors copy a line break as U+000B, which XML forbids.
  file = keepsake(Game { name: "Sam\u{b}Lee", look: Look {}, life: two_circles_at(90) })
  expect not file.contains("\u{b}") and file.contains("Lee, at ninety")
}

// The size of the caption's letters, in the file's own units.
fn lettering_for(name: Str) -> F64 {
  file = keepsake(Game { name, look: Look {}, life: two_circles_at(90) })
  rest = file.cut_text(`text-anchor="middle" font-size="`).1 else panic("there's no caption")
  1.15 * (rest.cut('"').0.to_float() else panic("its size isn't a number"))
}

test "a long name's caption is narrower than the dark panel" {
  // Chromium gave these widths, in ems, for the whole caption in DejaVu Serif.
  (name, width) = each(("MOHAMMAD WAHEED MAHMOOD", 23.7), ("W".repeat(24), 29.8))
  expect 500.0 < lettering_for(name) * width < 560.0
}

test "a short name's caption is as it always was" {
  expect keepsake(Game { name: "Jo", look: Look {}, life: two_circles_at(90) }).contains(
    `<text y="536" text-anchor="middle" font-size="26" font-style="italic" fill="#f6ecd6">Jo, at ninety</text>`
  )
}

test "so is that of an everyday name in any script" {
  name = each("", "Alexandra Richardson", "Zoë Müller", "Анна Иванова", "山田 花子", "محمد وحيد")
  expect lettering_for(name) == 1.15 * 26.0
}
