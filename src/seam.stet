// Carries a path across the seam, where the globe is cut open. On a map that's centered on
// Greenwich, that's the date line.
//
// Here a Point is on the chart: x is its longitude and y its latitude, in billionths of a degree.
import ./clip { Point, Rect, Segment }

pub const degree = 1_000_000_000
pub const half_turn = 180 * degree
pub const turn = 360 * degree

// A path whose longitudes count on past the seam, so that 179° is followed by 181°, not by -179°.
pub type Trail { pub readonly points: List<Point> }
  // Every step goes the short way round.
  claim every i in 1..@points.size { (@points[i].x - @points[i - 1].x).abs() <= half_turn }

pub fn Trail.new() -> Trail { Trail { points: [] } }

pub fn Trail.add(edit self, point: Point) {
  claim @points.size == (old @points).size + 1 and @points[..@points.size - 1] == old @points
  claim @points.last() is some(added) and added.y == point.y and (added.x - point.x) % turn == 0

  previous = @points.last() else point
  ahead = (point.x - previous.x + half_turn).floor_mod(turn) - half_turn
  @points.push(Point { x: previous.x + ahead, y: point.y })
}

// Returns how many turns east of the map a longitude is. A seam belongs to the lap east of it.
pub fn lap_of(x: Int) -> Int { (x + half_turn).floor_div(turn) }

pub fn moved_back(point: Point, laps: Int) -> Point {
  Point { x: point.x - laps * turn, y: point.y }
}

// Returns true if the two are whole turns apart, and so one place on the globe.
pub spec fn is_same_place(a: Point, b: Point) -> Bool { a.y == b.y and (a.x - b.x) % turn == 0 }

// Returns true if the piece, moved `laps` turns east, lies between the two points.
pub spec fn lies_between(piece: Segment, laps: Int, a: Point, b: Point) -> Bool {
  min(a.x, b.x) <= min(piece.from.x, piece.to.x) + laps * turn
    and max(piece.from.x, piece.to.x) + laps * turn <= max(a.x, b.x)
    and min(a.y, b.y) <= min(piece.from.y, piece.to.y)
    and max(piece.from.y, piece.to.y) <= max(a.y, b.y)
}

// Returns true if the piece lies within one step. A streak doesn't, as it goes the long way round.
pub spec fn Trail.has_piece(self, piece: Segment) -> Bool {
  any i in 1..@points.size {
    any laps: Int { lies_between(piece, laps, @points[i - 1], @points[i]) }
  }
}

// Returns true if some piece starts where this step does, and some piece ends where it does.
pub spec fn has_ends(pieces: [Segment], from: Point, to: Point) -> Bool {
  (any piece in pieces { is_same_place(piece.from, from) })
    and (any piece in pieces { is_same_place(piece.to, to) })
}

pub spec fn is_in_latitudes(window: Rect, point: Point) -> Bool {
  window.low.y <= point.y <= window.high.y
}

// How far a path travels east and west.
spec fn travel(path: [Point]) -> Int {
  if path.size < 2 { return 0 }
  travel(path[..path.size - 1]) + (path[path.size - 1].x - path[path.size - 2].x).abs()
}

// Returns the pieces of a trail that are on the map, in order.
pub fn Trail.cut(self, window: Rect) -> List<Segment> {
  require window.low.x == -half_turn, window.high.x == half_turn

  // Each piece is part of one step of the trail, so none can join the two edges of the map.
  claim every piece in result {
    window.has(piece.from)
      and window.has(piece.to)
      and any i in 1..@points.size { width(piece) <= (@points[i].x - @points[i - 1].x).abs() }
  }

  claim every piece in result { @has_piece(piece) }

  // Nothing is lost, except beyond the map's latitudes.
  claim every i in 1..@points.size {
    if is_in_latitudes(window, @points[i - 1]) and is_in_latitudes(window, @points[i]) {
      has_ends(result, @points[i - 1], @points[i])
    }
  }

  claim if every point in @points { is_in_latitudes(window, point) } {
    result.sum(piece => width(piece)) == travel(@points)
  }

  var pieces = List<Segment>(), lap = @first_lap()
  for i in 1..@points.size {
    invariant @points.is_empty() or (@points[i - 1].x - lap * turn).abs() <= half_turn
    invariant every j in 1..i {
      if is_in_latitudes(window, @points[j - 1]) and is_in_latitudes(window, @points[j]) {
        has_ends(pieces, @points[j - 1], @points[j])
      }
    }

    invariant if every point in @points { is_in_latitudes(window, point) } {
      pieces.sum(piece => width(piece)) == travel(@points.first_items(i))
    }

    step = Segment { from: moved_back(@points[i - 1], lap), to: moved_back(@points[i], lap) }
    (before, after) = cut_step(step, window)
    prove if before is some(piece) { lies_between(piece, lap, @points[i - 1], @points[i]) }
    prove if after is some(piece) {
      lies_between(piece, lap + laps_crossed(step), @points[i - 1], @points[i])
    }

    if before is some(piece) { pieces.push(piece) }
    if after is some(piece) { pieces.push(piece) }
    lap += laps_crossed(step)
  }

  pieces
}

// A trail that begins along the seam is drawn at the edge that it leaves from.
fn Trail.first_lap(self) -> Int {
  claim if @points.first() is some(first) { (first.x - result * turn).abs() <= half_turn }

  first = @points.first() else return 0
  if (first.x + half_turn) % turn != 0 { return lap_of(first.x) }
  lap_of((@points.first_where(point => point.x != first.x) else first).x)
}

fn laps_crossed(step: Segment) -> Int {
  if step.to.x > half_turn { 1 } else if step.to.x < -half_turn { -1 } else { 0 }
}

spec fn width(piece: Segment?) -> Int {
  if piece is some(segment) { (segment.to.x - segment.from.x).abs() } else { 0 }
}

// Returns the parts of a step before and after the seam.
fn cut_step(step: Segment, window: Rect) -> (Segment?, Segment?) {
  require window.low.x == -half_turn, window.high.x == half_turn

  // Cutting adds no width, and loses none unless the step leaves the map's latitudes.
  claim width(result.0) + width(result.1) <= width(step)
  claim if window.has(step.from)
      and window.low.y <= step.to.y <= window.high.y
      and width(step) <= half_turn {
    width(result.0) + width(result.1) == width(step)
      and (result.0 else result.1) is some(first)
      and is_same_place(first.from, step.from)
      and (result.1 else result.0) is some(last)
      and is_same_place(last.to, step.to)
  }

  laps = laps_crossed(step)
  beyond = Segment { from: moved_back(step.from, laps), to: moved_back(step.to, laps) }
  (window.clip_segment(step), if laps == 0 { none } else { window.clip_segment(beyond) })
}
