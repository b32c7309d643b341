// Drawings are plain lists of shapes, so the page and the saved portrait draw the same thing.
import colors { Color }

pub fn rgb(hex: Int) -> Color {
  colors.rgb(u8.wrap(hex >> 16), u8.wrap(hex >> 8), u8.wrap(hex))
}

// One color, moved a percentage of the way toward another.
pub fn mix(from: Color, to: Color, percent: Int) -> Color {
  colors.rgb(
    mix_channel(from.red(), to.red(), percent),
    mix_channel(from.green(), to.green(), percent),
    mix_channel(from.blue(), to.blue(), percent),
  )
}

fn mix_channel(from: Int, to: Int, percent: Int) -> u8 { u8(from + (to - from) * percent / 100) }

expect "{mix(rgb(0x10ff00), rgb(0x30ff64), 50)}" == "#20ff32"

// An SVG path. It's stroked if it has a line width, and filled otherwise.
pub data Shape { path: Text, color: Color, line_width: F64? = none }

pub fn patch(path: Str, color: Color) -> Shape { Shape { path, color } }
pub fn line(path: Str, color: Color, line_width: F64) -> Shape { Shape { path, color, line_width } }

pub fn oval(x: Int, y: Int, rx: Int, ry: Int) -> Text {
  "M{x - rx} {y}a{rx} {ry} 0 1 1 {2 * rx} 0a{rx} {ry} 0 1 1 {-2 * rx} 0z"
}
