// A head and shoulders, 400 wide and 480 high, with x = 0 down the middle of the face. Age grays
// the hair and softens the jaw, but draws no lines. Those only come from laughter.
import colors { Color }
import ./hair
import ./looks { Look }
import ./shapes { Shape, line, mix, oval, patch, rgb }

pub type Mood = smiling | laughing | quiet

const ink = rgb(0x33222a)
const white = rgb(0xfffaf2)
const rose = rgb(0xd9534f)

fn shadow_of(look: Look, percent: Int) -> Color { mix(rgb(look.skin.hex), rgb(0x3d120c), percent) }

pub fn crease_color(look: Look) -> Color { shadow_of(look, 72) }

fn hair_color(look: Look, age: Int) -> Color {
  mix(rgb(look.hair.hex), rgb(0xeeeae6), ((age - 42) * 5 / 2).clamp(0, 100))
}

pub fn face(look: Look, age: Int, mood: Mood) -> List<Shape> {
  hair_tone = hair_color(look, age)
  var shapes: List<Shape> = [patch(hair.back(look.haircut), mix(hair_tone, ink, 14))]
  shapes += shoulders(look) + head(look, age)
  if look.extra == :beard { shapes.push(patch(beard, hair_tone)) }
  shapes += nose(look) + mouth(look, mood)
  for side in [-1, 1] {
    shapes += eye(side, mood) + [brow(side, mix(hair_tone, ink, 22))]
  }

  shapes.push(patch(hair.front(look.haircut), hair_tone))
  shapes + accessories(look)
}

fn shoulders(look: Look) -> List<Shape> {
  shirt = rgb(look.shirt)
  [
    patch("M-185 481C-180 430-120 416-52 402H52C120 416 180 430 185 481z", shirt),
    patch("M-47 330V402C-44 452 44 452 47 402V330z", shadow_of(look, 9)),
    patch("M-47 330V366Q0 398 47 366V330z", shadow_of(look, 19)),
    line("M-52 404C-48 458 48 458 52 404", mix(shirt, white, 28), 12.0),
  ]
}

fn head(look: Look, age: Int) -> List<Shape> {
  skin = rgb(look.skin.hex)
  jaw = 76 + (age - 20).clamp(0, 70) / 10
  outline =
    "M0 70C70 70 106 118 106 195C106 250 {jaw + 22} 293 {jaw} 326C{jaw - 20} 356 30 372 0 372"
      + "C-30 372 {20 - jaw} 356 {-jaw} 326C{-jaw - 22} 293-106 250-106 195C-106 118-70 70 0 70z"
  [
    patch(oval(-108, 222, 17, 27) + oval(108, 222, 17, 27), shadow_of(look, 7)),
    patch(oval(-111, 222, 7, 14) + oval(111, 222, 7, 14), shadow_of(look, 20)),
    patch(outline, skin),
    patch(oval(-64, 254, 29, 23) + oval(64, 254, 29, 23), mix(skin, rose, 9)),
    patch(oval(-64, 254, 21, 16) + oval(64, 254, 21, 16), mix(skin, rose, 17)),
  ]
}

const beard = "M-105 235C-104 330-62 388 0 388S104 330 105 235C92 280 66 284 46 278Q0 262-46 278C-66 284-92 280-105 235z"

fn nose(look: Look) -> List<Shape> {
  [
    patch(
      "M3 206C6 228 22 244 21 256C19 268-19 268-21 256C-8 262 10 258 9 246z",
      shadow_of(look, 15),
    ),
    line(
      "M-20 252C-22 262-12 262-9 263Q0 269 9 263C12 262 22 262 20 252",
      shadow_of(look, 42),
      3.0,
    ),
  ]
}

fn mouth(look: Look, mood: Mood) -> List<Shape> {
  lips = mix(shadow_of(look, 18), rose, 42)
  match mood {
    :smiling => [
      patch("M-40 292Q-14 294-7 293L0 295L7 293Q14 294 40 292C26 326-26 326-40 292z", lips),
      patch("M-36 294Q0 304 36 294C20 314-20 314-36 294z", white),
    ]
    :laughing => [
      patch("M-42 288Q0 294 42 288C38 340-38 340-42 288z", lips),
      patch("M-37 292Q0 298 37 292C32 332-32 332-37 292z", rgb(0x5a1f28)),
      patch("M-36 292Q0 298 36 292L33 301Q0 310-33 301z", white),
      patch("M-17 318Q0 308 17 318Q0 328-17 318z", rose),
    ]
    :quiet => [
      patch("M-32 301Q-14 293-6 294L0 296L6 294Q14 293 32 301Q0 322-32 301z", lips),
      line("M-31 301Q0 305 31 301", shadow_of(look, 50), 2.5),
    ]
  }
}

// `side` is -1 for the left of the picture, and 1 for the right.
fn eye(side: Int, mood: Mood) -> List<Shape> {
  x = 45 * side
  match mood {
    :smiling => [
      patch("M{x - 19} 208q19-22 38 0q-19 9-38 0z", white),
      patch(oval(x, 204, 8, 8), ink),
      patch(oval(x + 3, 202, 2, 2), white),
      line("M{x - 19} 208q19-23 38 0", ink, 3.6),
    ]
    :laughing => [line("M{x - 19} 209q19-21 38 0", ink, 5.5)]
    :quiet => [line("M{x - 19} 204q19 13 38 0", ink, 4.5)]
  }
}

fn brow(side: Int, color: Color) -> Shape {
  line("M{24 * side} 175Q{46 * side} 163 {68 * side} 177", color, 7.0)
}

fn accessories(look: Look) -> List<Shape> {
  match look.extra {
    :glasses => [
      line(oval(-47, 206, 35, 31) + oval(47, 206, 35, 31) + "M-12 202q12-8 24 0", ink, 6.0),
    ]
    :earrings => [line(oval(-110, 262, 12, 15) + oval(110, 262, 12, 15), rgb(0xe8b53a), 6.0)]
    :plain | :beard => []
  }
}
