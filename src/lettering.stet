// Finds room on the page for labels, so that no two overlap.
import printf
import ./arial { Weight }
import ./clip { Point, Rect }
import ./page { Page, mm }

// The part of a label that stays put if the viewer's letters are wider or narrower than expected.
pub type Anchor = start | middle | end

// In dots. `size` is the font's. Accents add `rise` above that, and tails add `drop` below.
pub data Label {
  text: Text,
  center: Point,
  size: Int,
  width: Int,
  rise: Int,
  drop: Int,
  anchor: Anchor = :middle,
}

pub fn Label.new(text: Str, center: Point, size: Int) -> Label {
  (rise, drop) = arial.rise_and_drop(text)
  Label {
    text,
    center,
    size,
    width: text_width(text, size),
    rise: in_dots(rise, size),
    drop: in_dots(drop, size),
  }
}

pub fn Label.anchor_x(self) -> Int {
  match @anchor {
    :start => @center.x - @width / 2
    :middle => @center.x
    :end => @center.x + @width / 2
  }
}

// Capitals and digits are about 0.7 of the font's size tall, so this centers them.
pub fn baseline_below_middle(size: Int) -> Int { size * 35 / 100 }

// Puts a name on one line, with nothing in it that could control a terminal.
pub fn cleaned(name: Str) -> Text { printf.replace_control_chars(name.words().list().join(" ")) }

// In dots. The viewer chooses the font, so this is slightly generous.
pub fn text_width(text: Str, size: Int, weight: Weight = :regular) -> Int {
  in_dots(arial.width(text, weight), size)
}

fn in_dots(thousandths: Int, size: Int) -> Int { (thousandths * size).ceil_div(1000) }

// This isn't rounded to dots, which would make a very long text vanish.
pub fn size_to_fit(text: Str, size: Int, room: Int, weight: Weight = :regular) -> F64 {
  width = text_width(text, size, weight)
  if width <= room { F64(size) } else { F64(size) * F64(room) / F64(width) }
}

// This has a little room at each end, so that neighbors don't read as one label.
pub fn Label.bounds(self) -> Rect {
  var area = around(@center, @width / 2 + 40, @size / 2)
  area.low.y -= @rise
  area.high.y += @drop
  area
}

pub fn around(center: Point, half_width: Int, half_height: Int) -> Rect {
  Rect {
    low: Point { x: center.x - half_width, y: center.y - half_height },
    high: Point { x: center.x + half_width, y: center.y + half_height },
  }
}

// Moves a label until it's `gap` clear of where its center was. Each part of `heading` is from -1
// to 1.
pub fn Label.moved_aside(self, heading: (F64, F64), gap: Int) -> Label {
  overhang = if heading.1 < 0.0 { @drop } else { @rise }
  center = Point {
    x: @center.x + page.nearest(heading.0 * F64(@width / 2 + gap)),
    y: @center.y + page.nearest(heading.1 * F64(@size / 2 + overhang + gap)),
  }

  Label { ..self, center }
}

const cell = mm / 2

// Which squares of the page are in use.
pub type Space { columns: Int, rows: Int, is_taken: List<Bool> }

pub fn Space.new(paper: Page) -> Space {
  columns = paper.width / cell
  rows = paper.height / cell
  Space { columns, rows, is_taken: List.filled(columns * rows, false) }
}

// The area has to be on the page.
pub fn Space.reserve(edit self, area: Rect) {
  for row in area.low.y / cell..=area.high.y / cell {
    for column in area.low.x / cell..=area.high.x / cell {
      @is_taken[row * @columns + column] = true
    }
  }
}

pub fn Space.is_free(self, area: Rect) -> Bool {
  paper = Rect {
    low: Point { x: 0, y: 0 },
    high: Point { x: @columns * cell - 1, y: @rows * cell - 1 },
  }

  if not paper.has(area.low) or not paper.has(area.high) { return false }
  for row in area.low.y / cell..=area.high.y / cell {
    for column in area.low.x / cell..=area.high.x / cell {
      if @is_taken[row * @columns + column] { return false }
    }
  }

  true
}

// Keeps labels from straddling the frame's line.
pub fn Space.reserve_frame(edit self, frame: Rect) {
  Rect { low, high } = frame
  for y in [low.y, high.y] {
    @reserve(Rect { low: Point { x: low.x, y }, high: Point { x: high.x, y } })
  }

  for x in [low.x, high.x] {
    @reserve(Rect { low: Point { x, y: low.y }, high: Point { x, y: high.y } })
  }
}

pub fn Space.take_if_free(edit self, area: Rect) -> Bool {
  if not @is_free(area) { return false }
  @reserve(area)
  true
}

// Returns the first of the choices that has room, and reserves that room.
pub fn Space.place(edit self, choices: [Label]) -> Label? {
  for label in choices {
    if @take_if_free(label.bounds()) { return label }
  }

  none
}
