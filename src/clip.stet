// Cuts lines and rings to a rectangle. It serves twice: on the chart, for the seam and the horizon,
// and on the page, for the frame. Coordinates are integers, so a point is on an edge or it isn't.

pub data Point { x: Int, y: Int }
pub data Segment { from: Point, to: Point }

// Its edges are part of it.
pub data Rect { low: Point, high: Point }

type Side = low_x | high_x | low_y | high_y

pub fn Rect.has(self, point: Point) -> Bool {
  @low.x <= point.x <= @high.x and @low.y <= point.y <= @high.y
}

pub fn Rect.width(self) -> Int { @high.x - @low.x }
pub fn Rect.height(self) -> Int { @high.y - @low.y }

// Returns true if `point` is in the smallest rectangle around the segment.
pub spec fn spans(segment: Segment, point: Point) -> Bool {
  min(segment.from.x, segment.to.x) <= point.x <= max(segment.from.x, segment.to.x)
    and min(segment.from.y, segment.to.y) <= point.y <= max(segment.from.y, segment.to.y)
}

// Returns true if `part` reaches no farther than `whole` does, in any direction.
pub spec fn is_within(part: Segment, whole: Segment) -> Bool {
  spans(whole, part.from) and spans(whole, part.to)
}

// The edge of a ring that ends at corner `i`. Edge 0 is the one that closes the ring.
pub spec fn edge_to(ring: [Point], i: Int) -> Segment {
  require 0 <= i < ring.size

  Segment { from: ring[if i == 0 { ring.size - 1 } else { i - 1 }], to: ring[i] }
}

pub spec fn is_within_edge(part: Segment, ring: [Point]) -> Bool {
  any i in 0..ring.size { is_within(part, edge_to(ring, i)) }
}

spec fn Rect.is_on(self, side: Side, point: Point) -> Bool {
  match side {
    :low_x => point.x == @low.x
    :high_x => point.x == @high.x
    :low_y => point.y == @low.y
    :high_y => point.y == @high.y
  }
}

// Returns true if the segment runs along one of the four sides.
pub spec fn Rect.is_bordered_by(self, segment: Segment) -> Bool {
  Segment { from, to } = segment
  (from.x == to.x and (to.x == @low.x or to.x == @high.x))
    or (from.y == to.y and (to.y == @low.y or to.y == @high.y))
}

// Returns true if the point is on the inner side of this edge.
fn Rect.admits(self, side: Side, point: Point) -> Bool {
  match side {
    :low_x => point.x >= @low.x
    :high_x => point.x <= @high.x
    :low_y => point.y >= @low.y
    :high_y => point.y <= @high.y
  }
}

// Returns where the segment crosses this edge's line. That's the same in either direction, so two
// shapes that share a border are cut at the same point.
fn Rect.crossing(self, side: Side, a: Point, b: Point) -> Point {
  require @admits(side, a) != @admits(side, b)
  claim @is_on(side, result) and @admits(side, result) and spans(Segment { from: a, to: b }, result)

  match side {
    :low_x => Point { x: @low.x, y: share(a.y, b.y, @low.x - a.x, b.x - a.x) }
    :high_x => Point { x: @high.x, y: share(a.y, b.y, @high.x - a.x, b.x - a.x) }
    :low_y => Point { x: share(a.x, b.x, @low.y - a.y, b.y - a.y), y: @low.y }
    :high_y => Point { x: share(a.x, b.x, @high.y - a.y, b.y - a.y), y: @high.y }
  }
}

// Returns the number that's `part / whole` of the way along, rounded down. Signs are ignored.
fn share(from: Int, to: Int, part: Int, whole: Int) -> Int {
  require whole != 0, part.abs() <= whole.abs()
  claim min(from, to) <= result <= max(from, to)

  from + ((to - from).mul_div(part.abs(), whole.abs(), :floor) else panic("a part of an Int fits"))
}

// Returns the part of the segment that's inside. One that only touches the edge has no such part.
pub fn Rect.clip_segment(self, segment: Segment) -> Segment? {
  claim if result is some(part) { @has(part.from) and @has(part.to) }
  claim if result is some(part) { is_within(part, segment) }
  claim if @has(segment.from) and @has(segment.to) { result == segment }

  if @has(segment.from) and @has(segment.to) { return segment }
  across = try @trim(:high_x, try @trim(:low_x, segment))
  part = try @trim(:high_y, try @trim(:low_y, across))
  if part.from == part.to { none } else { part }
}

fn Rect.trim(self, side: Side, segment: Segment) -> Segment? {
  claim if result is some(part) { @admits(side, part.from) and @admits(side, part.to) }
  claim if result is some(part) { is_within(part, segment) }

  Segment { from, to } = segment
  match (@admits(side, from), @admits(side, to)) {
    (true, true) => segment
    (true, false) => Segment { from, to: @crossing(side, from, to) }
    (false, true) => Segment { from: @crossing(side, from, to), to }
    (false, false) => none
  }
}

// Returns a ring that winds around each point inside the rectangle as often as the given one does.
// Whatever was outside is replaced by a run along the edges (Sutherland and Hodgman's method).
pub fn Rect.clip_ring(self, ring: [Point]) -> List<Point> {
  claim every point in result { @has(point) }
  claim if every point in ring { @has(point) } { result == ring }
  claim @adds_only_borders(ring, result)

  across = @trim_ring(:high_x, @trim_ring(:low_x, ring))
  @trim_ring(:high_y, @trim_ring(:low_y, across))
}

// Returns true if each edge of `after` runs along a side, or lies within an edge of `before`.
pub spec fn Rect.adds_only_borders(self, before: [Point], after: [Point]) -> Bool {
  every i in 0..after.size {
    @is_bordered_by(edge_to(after, i)) or is_within_edge(edge_to(after, i), before)
  }
}

spec fn Rect.is_trimmed_from(self, side: Side, ring: [Point], edge: Segment) -> Bool {
  (@is_on(side, edge.from) and @is_on(side, edge.to)) or is_within_edge(edge, ring)
}

// Each end of what's kept so far is where the ring is, or is on the side if the ring is beyond it.
spec fn Rect.has_open_ends(self, side: Side, ring: [Point], reached: Point, kept: [Point]) -> Bool {
  require ring.size > 0

  start = ring[ring.size - 1]
  last = kept.last() else return not @admits(side, start) and not @admits(side, reached)
  starts_well = if @admits(side, start) {
    spans(edge_to(ring, 0), kept[0])
  } else {
    @is_on(side, kept[0])
  }

  starts_well and if @admits(side, reached) { last == reached } else { @is_on(side, last) }
}

fn Rect.trim_ring(self, side: Side, ring: [Point]) -> List<Point> {
  claim every point in result { @admits(side, point) }
  claim every other in Side.all {
    if ring.all(point => @admits(other, point)) { result.all(point => @admits(other, point)) }
  }

  claim if every point in ring { @admits(side, point) } { result == ring }
  claim @adds_only_borders(ring, result)

  var kept = List<Point>()
  for i, point in ring {
    invariant every j in 1..kept.size {
      @is_trimmed_from(side, ring, Segment { from: kept[j - 1], to: kept[j] })
    }

    invariant if i == 0 { kept.is_empty() } else { @has_open_ends(side, ring, ring[i - 1], kept) }

    previous = ring[if i == 0 { ring.size - 1 } else { i - 1 }]
    if @admits(side, previous) != @admits(side, point) {
      kept.push(@crossing(side, previous, point))
    }

    if @admits(side, point) { kept.push(point) }
  }

  kept
}

// Positive if the ring turns from the x axis toward the y axis.
pub fn signed_area(ring: [Point]) -> F64 {
  var twice = 0.0
  for i, point in ring {
    next = ring[(i + 1) % ring.size]
    twice += F64(point.x + next.x) * F64(next.y - point.y)
  }

  twice / 2.0
}
