// Where each crease falls on the face, and how deep it's drawn.
import colors { Color }
import ../rules/creases { Circle, max_creases }
import ./shapes { mix, rgb }

pub table Feature | title: Str {
  crows_foot      | "Crow's feet"
  smile           | "Smile lines"
  dimple          | "Dimples"
  under_eye       | "Crinkles under the eyes"
  eyelid          | "Folds over the eyes"
  forehead        | "A line across the forehead"
  brow            | "Lines about the eyebrows"
  nose            | "Crinkles on the nose"
  cheek           | "Creases down the cheeks"
  lip             | "Pleats above the lip"
  chin            | "A crease in the chin"
  neck            | "A fold in the neck"
}

// A curve from a start, by a control point, to an end. One that starts right of the middle is
// mirrored on the left.
type Place { feature: Feature, curve: [Int; 6] }

fn at(feature: Feature, curve: [Int; 6]) -> Place { Place { feature, curve } }

// These are in the order that a face takes them on. A crease takes the pointer from 4 units round
// it (.reach in likeness.css), so no two may come closer than that.
const places: List<Place> = [
  at(:smile, [27, 252, 54, 268, 54, 304]),
  at(:crows_foot, [69, 207, 83, 205, 98, 211]),
  at(:under_eye, [28, 217, 45, 226, 63, 216]),
  at(:crows_foot, [69, 202, 82, 196, 97, 196]),
  at(:dimple, [43, 284, 49, 293, 45, 304]),
  at(:forehead, [-62, 149, 0, 134, 62, 149]),
  at(:crows_foot, [68, 212, 82, 215, 93, 227]),
  at(:eyelid, [26, 195, 44, 181, 64, 194]),
  at(:smile, [50, 264, 70, 284, 61, 320]),
  at(:forehead, [-66, 137, 0, 120, 66, 137]),
  at(:under_eye, [26, 224, 45, 237, 66, 224]),
  at(:chin, [-20, 339, 0, 330, 20, 339]),
  at(:nose, [12, 208, 18, 214, 20, 223]),
  at(:crows_foot, [68, 196, 78, 187, 92, 183]),
  at(:brow, [32, 160, 54, 150, 77, 166]),
  at(:neck, [-37, 384, 0, 402, 37, 384]),
  at(:cheek, [89, 242, 91, 259, 87, 278]),
  at(:crows_foot, [67, 218, 78, 225, 85, 239]),
  at(:dimple, [44, 309, 48, 325, 39, 342]),
  at(:forehead, [-52, 123, 0, 108, 52, 123]),
  at(:under_eye, [33, 237, 52, 246, 73, 233]),
  at(:brow, [10, 165, 7, 178, 11, 191]),
  at(:smile, [68, 277, 77, 300, 63, 331]),
  at(:neck, [-39, 397, 0, 416, 39, 397]),
  at(:lip, [10, 273, 11, 280, 12, 288]),
  at(:forehead, [-26, 156, 0, 149, 26, 156]),
  at(:cheek, [77, 258, 85, 280, 77, 307]),
  at(:chin, [-26, 355, 0, 368, 26, 355]),
  at(:nose, [-10, 199, 0, 194, 10, 199]),
  at(:under_eye, [42, 249, 62, 259, 81, 245]),
  at(:lip, [21, 272, 23, 279, 25, 287]),
  at(:brow, [72, 143, 84, 152, 88, 169]),
  at(:dimple, [54, 314, 55, 333, 45, 348]),
  at(:nose, [16, 226, 22, 232, 24, 242]),
  at(:neck, [-30, 414, 0, 430, 30, 414]),
  at(:cheek, [98, 228, 101, 246, 96, 268]),
  at(:chin, [26, 332, 34, 342, 31, 353]),
  at(:lip, [31, 270, 35, 277, 36, 285]),
  at(:brow, [0, 163, 1, 174, 0, 186]),
  at(:chin, [0, 342, 1, 349, 0, 355]),
]

expect places.size == max_creases

pub fn feature_of(crease: Int) -> Feature { places[crease].feature }

// A crease's outline, which tapers at both ends. `depth` goes from 0 to 1.
pub fn outline(crease: Int, depth: F64) -> Text {
  curve = places[crease].curve.map(n => F64(n))
  width = 1.1 + 2.3 * depth
  right = sliver(curve, 1.0, width)
  if curve[0] > 0.0 { right + sliver(curve, -1.0, width * 0.9) } else { right }
}

fn sliver(curve: [F64], side: F64, width: F64) -> Text {
  (x0, y0, x, y, x1, y1) =
    (curve[0] * side, curve[1], curve[2] * side, curve[3], curve[4] * side, curve[5])
  length = (x1 - x0).hypot(y1 - y0)

  // A short line at full width would look like a blot.
  bulge = width * min(length / 40.0, 1.0).sqrt()
  (dx, dy) = ((y0 - y1) / length * bulge, (x1 - x0) / length * bulge)
  "M{x0} {y0}Q{point(x + dx, y + dy)} {x1} {y1}Q{point(x - dx, y - dy)} {x0} {y0}z"
}

fn point(x: F64, y: F64) -> Text { "{x.to_fixed(1)} {y.to_fixed(1)}" }

// A crease deepens with its own circle's laughs, and a circle's earlier creases are its deepest.
fn depth_of(laughs: Int, earlier_creases: Int) -> F64 {
  min((F64(laughs) / F64(earlier_creases + 1)).sqrt() / 32.0, 1.0)
}

const threads = [
  0xd1402f, 0x1f77b4, 0x2e8b57, 0x8e44ad, 0xe08a00, 0x0f9aa0, 0xd6408f, 0x6b7f16,
  0x3b44b5, 0xb5a300, 0xef6f56, 0x56a5e0, 0x7d1f4b, 0x5bb343, 0xa884e0, 0x14524f,
]

const undyed = rgb(0xa79c8e)

// A circle is given its color when it first draws a crease.
pub fn color_of(circle: Circle, circles: [Circle]) -> Color {
  first = circle.creases.first() else return undyed
  rank = circles.count(other => (other.creases.first() else first) < first)
  mix(rgb(threads[rank % threads.size]), rgb(0), min(rank / threads.size, 2) * 30)
}

// One crease, ready to draw. `circle` is a position in the list of circles.
pub data Line { key crease: Int, circle: Int, path: Text, depth: F64, color: Color }

// How strongly a line shows in the color of the skin's shadows.
pub fn Line.opacity(self) -> F64 { (0.3 + 0.4 * @depth).round_to(2) }

pub fn lines_of(circles: [Circle]) -> List<Line> {
  // Every crease is drawn, and no line is put down to a circle that didn't make it.
  claim every line in result {
    0 <= line.circle < circles.size and circles[line.circle].creases.has(line.crease)
  }

  claim every circle in circles {
    every crease in circle.creases {
      any line in result { line.crease == crease }
    }
  }

  var lines = List<Line>()
  for i, circle in circles {
    for earlier, crease in circle.creases {
      depth = depth_of(circle.laughs, earlier)
      color = color_of(circle, circles)
      lines.push(Line { crease, circle: i, path: outline(crease, depth), depth, color })
    }
  }

  lines.sorted_by(line => line.crease)
}
