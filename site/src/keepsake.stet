// The portrait as an SVG file to keep, with a key to its creases.
import markup
import ./art/face { face }
import ./art/lettering { size_to_fit, wrapped }
import ./art/lines { Line, color_of, lines_of }
import ./art/shapes { Shape }
import ./game { Game }
import ./rules/creases { Circle, marking }
import ./rules/life { Life }
import ./stories { story_of }
import ./wording { laughs, marks, names, provenance }

const note_size = 15

// The key's words begin 488 from the page's edge, and this leaves a margin.
const note_room = 470

// The dark panel is 487 wide at the caption's scale, and this leaves a margin.
const caption_room = 470

pub fn keepsake(game: Game) -> Text {
  life = game.life
  circles = life.circles()
  (rows, bottom) = key_markup(life, circles)
  height = max(720, bottom + 20)
  caption = game.portrait_title()
  caption_size = size_to_fit(caption, 26, caption_room)
  shapes = face(game.look, life.age(), :smiling).map(shape => shape_markup(shape))
  creases = lines_of(circles).map(line => crease_markup(line, life))

  picture: Html = """
    <svg xmlns="http://www.w3.org/2000/svg" viewBox="0 0 1120 {height}" font-family="Palatino, Georgia, serif">
    <rect width="1120" height="{height}" fill="#f8f1e3"/>
    <rect width="560" height="{height}" fill="#262a48"/>
    <g transform="translate(280 {height / 2 - 310}) scale(1.15)">
    <clipPath id="oval"><ellipse cy="232" rx="190" ry="237"/></clipPath>
    <ellipse cy="232" rx="202" ry="249" fill="#d4ad5e"/>
    <ellipse cy="232" rx="190" ry="237" fill="#94b8b0"/>
    <g clip-path="url(#oval)" stroke-linecap="round" stroke-linejoin="round">{shapes}
    <g stroke="#fffaf0" stroke-opacity="0.55" stroke-width="1.4" paint-order="stroke">{creases}</g>
    </g>
    <text y="536" text-anchor="middle" font-size="{caption_size}" font-style="italic" fill="#f6ecd6">{caption}</text>
    </g>
    <text x="600" y="70" font-size="40" font-style="italic" fill="#33262a">Laugh Lines</text>
    <text x="600" y="102" font-size="18" fill="#6f5f57">{laughs(life.book.laughs())} in seventy years</text>
    {rows}
    </svg>
    """
  picture.xml()
}

fn shape_markup(shape: Shape) -> Html {
  color = "{shape.color}"
  match shape.line_width {
    some(width) => "<path d='{shape.path}' fill='none' stroke='{color}' stroke-width='{width}'/>"
    none => "<path d='{shape.path}' fill='{color}'/>"
  }
}

fn crease_markup(line: Line, life: Life) -> Html {
  color = "{line.color}"
  "<path class='crease' d='{line.path}' fill='{color}'><title>{provenance(life, line.crease)}</title></path>"
}

// What the key says under a circle's names: the joke that paid it best, and then its creases, so
// that they can be traced without color.
fn notes_on(life: Life, circle: Circle) -> List<Text> {
  best = circle.jokes.max_by(i => life.book.jokes[i].laughs) else panic("a circle has a joke")
  tally = "{laughs(circle.laughs)}, led by {story_of(life, best).title}"
  [tally, marks(life, circle)].flat_map(note => wrapped(note, " · ", note_size, note_room))
}

// Returns the key, and how far down the page it reaches.
fn key_markup(life: Life, circles: [Circle]) -> (List<Html>, Int) {
  var key = List<Html>(), y = 150
  for position in marking(circles) {
    circle = circles[position]
    color = "{color_of(circle, circles)}"
    key.push("""
      <circle cx="609" cy="{y + 2}" r="9" fill="{color}"/>
      <text x="632" y="{y}" font-size="19" fill="#33262a">{names(circle.people)}</text>
      """)
    for note in notes_on(life, circle) {
      y += 20
      key.push("""
        <text x="632" y="{y}" font-size="{note_size}" font-style="italic" fill="#6f5f57">{note}</text>
        """)
    }

    y += 32
  }

  (key, y)
}
