// How much room a line of text takes in a file, which may be opened where there are other fonts.

// The most that a character takes in an italic serif, in hundredths of the font's size. These are
// rounded up from DejaVu Serif, which is the widest that's usual, and from its fallbacks.
fn widest(letter: Char) -> Int {
  match letter {
    ' ' | ',' | '.' | '\'' | '-' | 'i' | 'j' | 'l' => 34
    'f' | 't' | 'I' => 41
    'r' | 'J' => 48
    'c' | 's' | 'v' | 'x' | 'y' | 'z' => 57
    'a' | 'e' | 'k' | 'o' => 61
    'm' | 'w' => 95
    'a'..='z' | '0'..='9' | 'à'..='å' | 'ç'..='ö' | 'ø'..='ÿ' => 65
    'M' | 'W' => 103
    'D' | 'G' | 'H' | 'N' | 'O' | 'Q' | 'U' => 88
    'A'..='Z' => 77
    'ж' | 'м' | 'т' | 'ф' | 'ш' | 'щ' | 'ы' | 'ю' => 115
    // The other small letters of Cyrillic, and then Hebrew
    'а'..='я' | '\u{5d0}'..='\u{5ea}' => 80
    // The rest of ASCII, and Greek, Japanese, Chinese and Korean
    '!'..='~' | '\u{370}'..='\u{3ff}' | '\u{3040}'..='\u{9fff}' | '\u{ac00}'..='\u{d7a3}' => 105
    // The rest of Latin and Cyrillic, and the scripts from Armenian to Thai
    '\u{80}'..='\u{17f}' | '\u{400}'..='\u{45f}' | '\u{530}'..='\u{e7f}'
      | '\u{1e00}'..='\u{1eff}' => 125
    // Long dashes, flourishes, ligatures of whole words, and cuneiform
    '\u{2e3a}' | '\u{2e3b}' | '\u{a9c1}'..='\u{a9c5}' | '\u{fdf0}'..='\u{fdfd}'
      | '\u{12000}'..='\u{1254f}' => 1200
    else => 175
  }
}

fn width_of(text: Str) -> Int {
  var width = 0
  for letter in text.chars { width += widest(letter) }
  width
}

// The largest font size, up to the usual one, at which the text is no wider than the room.
pub fn size_to_fit(text: Str, usual: Size, room: Size) -> Int {
  width = width_of(text)
  if usual * width <= 100 * room { usual } else { 100 * room / width }
}

// Breaks text into lines that fit the room. It breaks at a separator if it can, and else at a
// space.
pub fn wrapped(text: Str, separator: Str, size: Size, room: Size) -> List<Text> {
  broken_at(separator, text, size, room).flat_map(line => broken_at(" ", line, size, room))
}

fn broken_at(separator: Str, text: Str, size: Size, room: Size) -> List<Text> {
  var lines = List<Text>()
  for piece in text.split_text(separator) {
    if lines.last() is some(line) and size * width_of("{line}{separator}{piece}") <= 100 * room {
      lines[lines.size - 1].add("{separator}{piece}")
    } else {
      lines.push(piece)
    }
  }

  lines
}

expect wrapped("a · b · one two three · c", " · ", 10, 50) == ["a · b", "one two", "three", "c"]
