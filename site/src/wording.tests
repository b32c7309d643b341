import ./helpers { bereaved }
import ./rules/creases { Crease }

test "a crease is in memory of its circle, if they had all died before it showed" {
  creases = [
    Crease { circle: [:hugo], age: 77 },
    Crease { circle: [:hugo], age: 78 },
    Crease { circle: [:hugo], age: 80 },
    Crease { circle: [:hugo, :ada], age: 80 },
    Crease { circle: [:hugo, :ada], age: 85 },
  ]
  life = bereaved(90, creases, [(:hugo, 78), (:ada, 85)])
  expect List.filled_by(5, i => provenance(life, i)) == [
    "Smile lines, from Hugo, since you were 77.",
    "Crow's feet, in memory of Hugo, since you were 78.",
    "Crinkles under the eyes, in memory of Hugo, since you were 80.",
    "Crow's feet, from Hugo and Ada, since you were 80.",
    "Dimples, in memory of Hugo and Ada, since you were 85.",
  ]
}
