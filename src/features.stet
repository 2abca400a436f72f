// What the teacher wants on her map.
import unicode
import ./sphere { Position }

pub type Line = List<Position> where it.size >= 2

// A closed line, which encloses the smaller of its two sides, whichever way it runs. If they're
// equal, it encloses the one on its left. The exception is a band, in parallels.stet.
pub type Ring = List<Position> where it.size >= 4 and it[0] == it[it.size - 1]

pub data Outline { shore: Ring, holes: List<Ring> = [] }

pub type Shape = place(Position) | route(Line) | coast(Line) | outline(Outline)

// The unit that's counted. A country and its islands are one feature with several shapes.
pub data Feature {
  name: Text = "",
  shapes: List<Shape>,
  value: Text? = none,  // What it has in the field that the map is grouped by.
}

pub fn value_in(text: Str) -> Text? {
  trimmed = unicode.trim(text)
  if trimmed.is_empty() { none } else { trimmed }
}

// Returns none if there are too few corners. The last one needn't repeat the first.
pub fn ring_through(take corners: List<Position>) -> Ring? {
  first = try corners.first()
  if corners.last() != first { corners.push(first) }
  Ring.of(corners)
}
