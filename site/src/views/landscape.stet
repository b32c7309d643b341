// The scenery of the map.
import ../art/seating { site_of }
import ../rules/towns { Town }

const mainland = "M-9-9H455C440 50 462 90 455 140C450 190 490 215 488 262C490 310 560 305 620 325"
  + "C680 345 720 330 769 350V629H420C400 590 385 540 335 528C285 516 275 585 215 596"
  + "C150 608 90 600 60 560C40 530 20 520-9 524z"

const island = "M769 20C700-20 600-5 570 25C545 50 560 75 535 105C505 150 530 195 558 225"
  + "C570 290 640 300 700 298Q735 298 769 270z"

const fields = "M640 455l70-14 12 44-72 16zM655 508l70-16 8 36-70 16zM222 96l52-8 6 32-52 9z"
  + "M372 470l-62 6-4-30 60-8zM20 292l50-6 4 30-50 7z"

const trees: List<(Int, Int)> = [
  (250, 50), (276, 66), (300, 42), (385, 60), (408, 44), (30, 345), (48, 368), (325, 402),
  (350, 412), (690, 400), (715, 420), (662, 575), (692, 590), (724, 568), (728, 160), (100, 540),
  (225, 215),
]

pub view Landscape() {
  <rect class="sea" width="760" height="620"/>
  <path class="land" d={mainland}/>
  <path class="land" d={island}/>
  <path
    class="waves"
    d="M485 40q6-6 12 0t12 0M478 120q6-6 12 0t12 0M512 275q6-6 12 0t12 0M312 566q6-6 12 0t12 0M330 598q6-6 12 0t12 0M16 590q6-6 12 0t12 0"
  />
  <path class="fields" d={fields}/>
  <path class="hills" d="M14 112l32-50 22 32 20-26 30 44M150 96l26-40 18 26 14-16 22 30"/>
  <path
    class="road"
    d="M334 254Q210 240 104 154M334 254Q270 400 150 454M334 254Q390 420 518 454M334 254Q400 215 468 205"
  />
  <path class="ferry" d="M468 205Q560 200 656 154"/>
  <path class="walls" d="M490 176h30l-6 8h-18zM504 173v-24l-13 24zM507 173v-18l11 18z"/>
  for (x, y) in trees key (x, y) {
    <g transform="translate({x} {y})">
      <path class="trunk" d="M0 4v12"/>
      <circle class="tree" r="10"/>
    </g>
  }
}

pub view Skylines() {
  for town in Town.all {
    site = site_of(town)
    (walls, roofs) = skyline(town)
    <g transform="translate({site.x} {site.y})">
      <path class="walls" d={walls}/>
      <path class="roofs" d={roofs}/>
    </g>
  }
}

// A town's walls and its roofs, standing on the line y = 0.
fn skyline(town: Town) -> (Str, Str) {
  match town {
    :larkfield => (
      "M-34 0v-16h24v16zM-8 0v-28h14v28zM8 0v-18h26v18z",
      "M-37-16l15-12 15 12zM-11-28l10-18 10 18zM5-18l16-12 16 12z",
    )
    :highcombe => ("M-28 0v-13h26v13zM2 0v-18h24v18z", "M-32-13l17-17 17 17zM-2-18l16-20 16 20z")
    :saltby => (
      "M-24 0l3-34h10l3 34zM-2 0v-14h30v14z",
      "M-24-34l8-10 8 10zM-23-14l1-8h12l1 8zM-5-14l8-10h20l8 10z",
    )
    :kingsbridge => (
      "M-36 0v-22h16v22zM-20 0v-38h16v38zM-4 0v-27h18v27zM14 0v-18h22v18z",
      "M-37-22v-4h18v4zM-21-38v-4h18v4zM-4-27a9 11 0 0 1 18 0zM14-18v-4h23v4z",
    )
    :port_lumen => (
      "M-32 0v-16h22v16zM-8 0v-32h12v32zM6 0v-18h26v18z",
      "M-32-16a11 11 0 0 1 22 0zM-9-32q7-20 14 0zM6-18a13 13 0 0 1 26 0z",
    )
  }
}
