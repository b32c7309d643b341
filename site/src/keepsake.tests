import ./art/looks { Look }
import ./art/lines { feature_of }
import ./staging { creased_by, fully_creased, two_circles_at }

test "the file has every crease in its circle's color, a key, and a name that can't break it" {
  file = keepsake(Game { name: "<Sam & co>", look: Look {}, life: two_circles_at(90) })
  expect file.split_text("class='crease'").list().size - 1 == 4
  expect file.contains("fill='#1f77b4'><title>Crow&#39;s feet, from Jun, since you were 24.")
  expect file.contains(`<circle cx="609" cy="244" r="9" fill="#1f77b4"/>`)
  expect file.contains(">Otto and Kofi</text>") and file.contains(">150 laughs, led by ")
  expect file.contains("&lt;Sam &amp; co&gt;, at ninety")
}

fn key_of(life: Life) -> List<Text> {
  file = keepsake(Game { name: "Sam", look: Look {}, life })
  file.split_text(`<text x="632"`).list()[1..].map(rest => {
    (rest.cut('>').1 else panic("a tag isn't closed")).cut('<').0.replace("&#39;", "'")
  })
}

test "the key names each circle's creases under it" {
  key = key_of(creased_by([([:sami], 1303, 3), ([:sami, :mateo], 2087, 5), ([:sami, :dev], 40, 0)]))
  expect key.map(line => Text(line.cut_text(", led by ").0)) == [
    "Sami and Mateo",
    "2,087 laughs",
    "Crow's feet at 24 · Dimples at 25",
    "A line across the forehead at 26 · Crow's feet at 27",
    "Folds over the eyes at 28",
    "Sami",
    "1,303 laughs",
    "Smile lines at 21 · Crow's feet at 22",
    "Crinkles under the eyes at 23",
  ]
}

test "the key names all forty creases of one circle, and cuts none in two" {
  named = key_of(fully_creased())[2..].join(" · ")
  expect named == List.filled_by(40, i => "{feature_of(i).title} at {21 + i}").join(" · ")
}

test "a name that was pasted with a control character still makes a file that opens" {
  // Word processors copy a line break as U+000B, which XML forbids.
  file = keepsake(Game { name: "Sam\u{b}Lee", look: Look {}, life: two_circles_at(90) })
  expect not file.contains("\u{b}") and file.contains("Lee, at ninety")
}

// The size of the caption's letters, in the file's own units.
fn lettering_for(name: Str) -> F64 {
  file = keepsake(Game { name, look: Look {}, life: two_circles_at(90) })
  rest = file.cut_text(`text-anchor="middle" font-size="`).1 else panic("there's no caption")
  1.15 * (rest.cut('"').0.to_float() else panic("its size isn't a number"))
}

test "a long name's caption is narrower than the dark panel" {
  // Chromium gave these widths, in ems, for the whole caption in DejaVu Serif.
  (name, width) = each(("MOHAMMAD WAHEED MAHMOOD", 23.7), ("W".repeat(24), 29.8))
  expect 500.0 < lettering_for(name) * width < 560.0
}

test "a short name's caption is centered under the face, in cream italics at the full size of 26" {
  expect keepsake(Game { name: "Jo", look: Look {}, life: two_circles_at(90) }).contains(
    `<text y="536" text-anchor="middle" font-size="26" font-style="italic" fill="#f6ecd6">Jo, at ninety</text>`
  )
}

test "an everyday name in any script gets a caption at full size" {
  name = each("", "Alexandra Richardson", "Zoë Müller", "Анна Иванова", "山田 花子", "محمد وحيد")
  expect lettering_for(name) == 1.15 * 26.0
}
