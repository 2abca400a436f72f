// Carries a path across the seam, where the globe is cut open. On a map that's centered on
// Greenwich, that's the date line.
//
// Here a Point is on the chart: x is its longitude and y its latitude, in billionths of a degree.
import ./clip { Point, Rect, Segment }

pub const degree = 1_000_000_000
pub const half_turn = 180 * degree
pub const turn = 360 * degree

// A path whose longitudes count on past the seam, so that 179° is followed by 181°, not by -179°.
pub type Trail { pub readonly points: List<Point> }
  // Every step goes the short way round.
  claim every i in 1..@points.size { (@points[i].x - @points[i - 1].x).abs() <= half_turn }

pub fn Trail.new() -> Trail { Trail { points: [] } }

pub fn Trail.add(edit self, point: Point) {
  claim @points.size == (old @points).size + 1 and @points[..@points.size - 1] == old @points
  claim @points.last() is some(added) and added.y == point.y and (added.x - point.x) % turn == 0

  previous = @points.last() else point
  ahead = (point.x - previous.x + half_turn).floor_mod(turn) - half_turn
  @points.push(Point { x: previous.x + ahead, y: point.y })
}

// Returns how many turns east of the map a longitude is. A seam belongs to the lap east of it.
pub fn lap_of(x: Int) -> Int { (x + half_turn).floor_div(turn) }

pub fn moved_back(point: Point, laps: Int) -> Point {
  Point { x: point.x - laps * turn, y: point.y }
}

// Returns the pieces of a trail that are on the map, in order.
pub fn Trail.cut(self, window: Rect) -> List<Segment> {
  require window.low.x == -half_turn, window.high.x == half_turn

  // Each piece is part of one step of the trail, so none can join the two edges of the map.
  claim every piece in result {
    window.has(piece.from)
      and window.has(piece.to)
      and any i in 1..@points.size { width(piece) <= (@points[i].x - @points[i - 1].x).abs() }
  }

  // A trail that begins along the seam is drawn at the edge that it leaves from.
  start = @points.first_where(point => (point.x + half_turn) % turn != 0) else @points.first()
  var pieces = List<Segment>(), lap = lap_of(start?.x else 0)
  for i in 1..@points.size {
    step = Segment { from: moved_back(@points[i - 1], lap), to: moved_back(@points[i], lap) }
    (before, after) = cut_step(step, window)
    if before is some(piece) { pieces.push(piece) }
    if after is some(piece) { pieces.push(piece) }
    lap += laps_crossed(step)
  }

  pieces
}

fn laps_crossed(step: Segment) -> Int {
  if step.to.x > half_turn { 1 } else if step.to.x < -half_turn { -1 } else { 0 }
}

spec fn width(piece: Segment?) -> Int {
  if piece is some(segment) { (segment.to.x - segment.from.x).abs() } else { 0 }
}

// Returns the parts of a step before and after the seam.
fn cut_step(step: Segment, window: Rect) -> (Segment?, Segment?) {
  require window.low.x == -half_turn, window.high.x == half_turn

  // Cutting adds no width, and loses none unless the step leaves the map's latitudes.
  claim width(result.0) + width(result.1) <= width(step)
  claim if window.has(step.from)
      and window.low.y <= step.to.y <= window.high.y
      and width(step) <= half_turn {
    width(result.0) + width(result.1) == width(step)
  }

  laps = laps_crossed(step)
  beyond = Segment { from: moved_back(step.from, laps), to: moved_back(step.to, laps) }
  (window.clip_segment(step), if laps == 0 { none } else { window.clip_segment(beyond) })
}
