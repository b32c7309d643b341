// The outlines of each haircut. All of them leave the forehead clear, since lines are drawn there.
import ./looks { Haircut }
import ./shapes { oval }

// The part that's behind the head.
pub fn back(haircut: Haircut) -> Text {
  match haircut {
    :parted => "M-106 205C-128 130-108 70-62 58C-35 32 45 30 76 62C118 76 124 140 106 205z"
    :cropped => "M-106 200C-118 105-78 52 0 52S118 105 106 200z"
    :bob => "M-134 300C-146 150-122 42 0 42S146 150 134 300Q130 338 84 336H-84Q-130 338-134 300z"
    :bun => oval(0, 42, 44, 34) + "M-106 205C-124 105-84 50 0 50S124 105 106 205z"
    :long => "M-140 425C-160 340-132 290-134 200C-136 100-96 42 0 42S136 100 134 200C132 290 160 340 140 425z"
    :curls => curls_along(118.0, 165.0, 34, 11) + oval(0, 160, 115, 105)
  }
}

// The part that frames the face.
pub fn front(haircut: Haircut) -> Text {
  match haircut {
    :parted => "M-107 195C-116 110-80 58 0 58S116 110 107 195C100 170 98 140 88 116C50 112-10 108-48 88C-80 104-98 140-107 195z"
    :cropped => "M-107 190C-114 105-76 60 0 60S114 105 107 190C100 165 98 135 82 108Q0 84-82 108C-98 135-100 165-107 190z"
    :bob => "M-112 270C-128 120-92 56 0 56S128 120 112 270C104 220 110 160 90 124C66 112 50 102 36 86C0 106-56 104-86 122C-110 160-104 220-112 270z"
    :bun =>
      "M-107 198C-118 110-82 58 0 58S118 110 107 198C100 130 66 104 0 88C-66 104-100 130-107 198z"
    :long =>
      "M-112 280C-130 120-92 56 0 56S130 120 112 280C108 150 90 108 0 84C-90 108-108 150-112 280z"
    :curls => curls_along(100.0, 174.0, 24, 11)
  }
}

// Round curls along an arch that goes from one ear to the other.
fn curls_along(radius: F64, center_y: F64, size: Int, count: Int) -> Text {
  var path = ""
  for i in 0..count {
    angle = (F64(i) / F64(count - 1) * 160.0 - 80.0).to_radians()
    x = (angle.sin() * radius * 1.08).to_int_clamped(-200, 200)
    y = (center_y - angle.cos() * radius * 0.92).to_int_clamped(0, 480)
    path += oval(x, y, size, size)
  }

  path
}
