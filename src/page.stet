// The sheet of paper. Positions on it are counted in dots of 0.01 mm, from its top left.
import ./clip { Point, Rect }

pub const mm = 100

pub table Paper | short_side: Int | long_side: Int {
  a4            | 21_000          | 29_700
  a3            | 29_700          | 42_000
  letter        | 21_590          | 27_940
}

// The room around the frame. The title is above it, the legend below, and grid labels on all sides.
pub const side_margin = 22 * mm
pub const heading_height = 24 * mm
pub const legend_height = 42 * mm

pub data Page { width: Int, height: Int }

pub fn Paper.portrait(self) -> Page { Page { width: @short_side, height: @long_side } }
pub fn Paper.landscape(self) -> Page { Page { width: @long_side, height: @short_side } }

// The largest frame that fits.
pub fn Page.room(self) -> Rect {
  Rect {
    low: Point { x: side_margin, y: heading_height },
    high: Point { x: @width - side_margin, y: @height - legend_height },
  }
}

const legend_width = 160 * mm

pub fn Page.legend_left(self, frame: Rect) -> Int { min(frame.low.x, (@width - legend_width) / 2) }

pub type KeySide = below | right

// The largest frame that fits with a key. Below the map, that's three rows of entries on a wide
// page and five on a tall one.
pub fn Page.room_beside_key(self, side: KeySide) -> Rect {
  var room = @room()
  match side {
    :below => room.high.y -= if @width > @height { 26 * mm } else { 37 * mm }
    :right => room.high.x -= 78 * mm
  }

  room
}

// The paper that's left for the key, beyond the legend or the grid's labels.
pub fn Page.key_area(self, frame: Rect, side: KeySide) -> Rect {
  border = 10 * mm
  match side {
    :below => Rect {
      low: Point { x: @legend_left(frame), y: frame.high.y + 35 * mm },
      high: Point { x: @width - border, y: @height - border },
    }
    :right => Rect {
      low: Point { x: frame.high.x + 20 * mm, y: frame.low.y },
      high: Point { x: @width - border, y: frame.high.y },
    }
  }
}

// A position on the page before it's rounded to a dot.
pub data Spot { x: F64, y: F64 }

pub fn spot_at(point: Point) -> Spot { Spot { x: F64(point.x), y: F64(point.y) } }
pub fn Spot.distance_to(self, other: Spot) -> F64 { (@x - other.x).hypot(@y - other.y) }
pub fn Spot.rounded(self) -> Point { Point { x: nearest(@x), y: nearest(@y) } }
pub fn nearest(number: F64) -> Int { number.round().to_int() else panic("the map is finite") }
