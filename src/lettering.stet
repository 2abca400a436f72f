// Finds room on the page for labels, so that no two overlap.
import printf
import unicode
import ./clip { Point, Rect }
import ./page { Page, mm }

// `size` is the font's, in dots.
pub data Label { text: Text, center: Point, size: Int }

// Puts a name on one line, with nothing in it that could control a terminal.
pub fn cleaned(name: Str) -> Text { printf.replace_control_chars(name.words().list().join(" ")) }

// The viewer chooses the font, so this is a slightly generous guess.
pub fn text_width(text: Str, size: Int) -> Int {
  var percent = 0
  for char in text.chars { percent += char_percent(char) }
  (percent * size).ceil_div(100)
}

fn char_percent(char: Char) -> Int {
  match char {
    ' ' | 'f' | 'i' | 'j' | 'l' | 't' | 'I' | '.' | ',' | '′' => 32
    'r' | '°' | '\u{2033}' => 42
    'm' | 'w' | 'M' | 'W' => 92
    'A'..='Z' => 74
    else => if Int(char) < 0x2E80 { 58 } else { 105 }  // Chinese characters and emoji are square.
  }
}

// For text that has to fit, even if it's bold or full of wide letters.
pub fn width_at_most(text: Str, size: Int) -> Int {
  var percent = 0
  for char in text.chars {
    percent += match char {
      '@' | '%' | '&' => 100
      ' '..='~' => char_percent(char)
      else => if unicode.is_lower(char) { 80 } else { 115 }
    }
  }

  (11 * percent * size).ceil_div(1000)
}

// This has a little room at each end, so that neighbors don't read as one label.
pub fn Label.bounds(self) -> Rect {
  around(@center, text_width(@text, @size) / 2 + 40, @size / 2)
}

pub fn around(center: Point, half_width: Int, half_height: Int) -> Rect {
  Rect {
    low: Point { x: center.x - half_width, y: center.y - half_height },
    high: Point { x: center.x + half_width, y: center.y + half_height },
  }
}

// Returns a label that's `gap` clear of the anchor. Each part of `heading` is from -1 to 1.
pub fn beside(text: Str, size: Int, anchor: Point, heading: (F64, F64), gap: Int) -> Label {
  center = Point {
    x: anchor.x + page.nearest(heading.0 * F64(text_width(text, size) / 2 + gap)),
    y: anchor.y + page.nearest(heading.1 * F64(size / 2 + gap)),
  }

  Label { text, center, size }
}

const cell = mm / 2

// Which squares of the page are in use.
pub type Space { columns: Int, rows: Int, is_taken: List<Bool> }

pub fn Space.new(paper: Page) -> Space {
  columns = paper.width / cell
  rows = paper.height / cell
  Space { columns, rows, is_taken: List.filled(columns * rows, false) }
}

// The area has to be on the page.
pub fn Space.reserve(edit self, area: Rect) {
  for row in area.low.y / cell..=area.high.y / cell {
    for column in area.low.x / cell..=area.high.x / cell {
      @is_taken[row * @columns + column] = true
    }
  }
}

pub fn Space.is_free(self, area: Rect) -> Bool {
  paper = Rect {
    low: Point { x: 0, y: 0 },
    high: Point { x: @columns * cell - 1, y: @rows * cell - 1 },
  }

  if not paper.has(area.low) or not paper.has(area.high) { return false }
  for row in area.low.y / cell..=area.high.y / cell {
    for column in area.low.x / cell..=area.high.x / cell {
      if @is_taken[row * @columns + column] { return false }
    }
  }

  true
}

// Keeps labels from straddling the frame's line.
pub fn Space.reserve_frame(edit self, frame: Rect) {
  Rect { low, high } = frame
  for y in [low.y, high.y] {
    @reserve(Rect { low: Point { x: low.x, y }, high: Point { x: high.x, y } })
  }

  for x in [low.x, high.x] {
    @reserve(Rect { low: Point { x, y: low.y }, high: Point { x, y: high.y } })
  }
}

pub fn Space.take_if_free(edit self, area: Rect) -> Bool {
  if not @is_free(area) { return false }
  @reserve(area)
  true
}

// Returns the first of the choices that has room, and reserves that room.
pub fn Space.place(edit self, choices: [Label]) -> Label? {
  for label in choices {
    if @take_if_free(label.bounds()) { return label }
  }

  none
}
