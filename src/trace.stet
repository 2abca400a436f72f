// Bends segments along the globe, by halving them until each step looks straight on the page.
import ./clip { Point, Rect }
import ./page { Spot, mm }
import ./projection { Chart }
import ./seam { Trail, degree, half_turn, is_same_place }
import ./sphere { Vector }
import ./view { View }

// The way that a path takes between two corners. A grid line is the parallel or the meridian that
// they share.
pub type Course = great_circle | grid_line

// In dots: how far the middle of a step may be from the true curve, and how long a step may be.
const tolerance = 2.0
pub const longest_step = F64(5 * mm)

// In degrees. A longer arc could wander between the three points that are looked at.
const longest_arc = 5.0

// In degrees. Halving stops here, at 0.1 mm on the ground, whatever the projection does.
const shortest_arc = 1e-9

// A cylinder or a cone stretches a pole into a line, and a path that comes this close (11 m) may
// arrive at one point of that line and leave from another.
const pole_latitude = 90.0 - 1e-4

pub fn chart_of(point: Point) -> Chart {
  Chart { lon: F64(point.x) / F64(degree), lat: F64(point.y) / F64(degree) }
}

// Returns where a point of the chart is on the page.
pub fn dot_of(view: View, point: Point) -> Point { view.spot(chart_of(point)).rounded() }

fn point_of(chart: Chart) -> Point {
  Point { x: page.nearest(chart.lon * F64(degree)), y: page.nearest(chart.lat * F64(degree)) }
}

// The part of the chart that can be drawn. An azimuthal map has no seam, so no limit to its sides.
pub fn window(view: View) -> Rect {
  // The claims against streaks go by this, so it has to end at the horizon, or else at the seam.
  claim if view.projection.method is :lambert_azimuthal | :stereographic {
    result.low.y == 0
  } else {
    result.low.x == -180 * degree and result.high.x == 180 * degree
  }

  (low, high) = view.projection.limits()
  (west, east) = if view.projection.has_seam() {
    (-half_turn, half_turn)
  } else {
    (Int.min_value(), Int.max_value())
  }

  Rect {
    low: Point { x: west, y: page.nearest(low) * degree },
    high: Point { x: east, y: page.nearest(high) * degree },
  }
}

// Returns true if the step only moves along a pole that the map has stretched.
pub fn is_at_torn_pole(view: View, from: Chart, to: Chart) -> Bool {
  view.projection.has_seam()
    and (min(from.lat, to.lat) > pole_latitude or max(from.lat, to.lat) < -pole_latitude)
}

data Sample { place: Vector, chart: Chart }

fn sample(view: View, place: Vector) -> Sample {
  Sample { place, chart: view.projection.chart(place) }
}

// Returns where a place is on the chart.
pub fn charted(view: View, place: Vector) -> Point { point_of(view.projection.chart(place)) }

pub spec fn passes(view: View, trail: Trail, place: Vector) -> Bool {
  charted(view, place) returns _
    and any point in trail.points { is_same_place(point, charted(view, place)) }
}

pub fn follow(view: View, corners: [Vector], course: Course) -> Trail {
  claim result.points.size >= corners.size
  claim every corner in corners { passes(view, result, corner) }

  var trail = Trail()
  var previous = sample(view, corners.first() else return trail)
  for i, corner in corners {
    invariant every j in 0..i { passes(view, trail, corners[j]) }

    next = sample(view, corner)
    if i > 0 { add_between(edit trail, view, previous, next, course) }
    trail.add(point_of(next.chart))
    previous = next
  }

  trail
}

// Adds the points of the arc that are between its ends.
fn add_between(edit trail: Trail, view: View, from: Sample, to: Sample, course: Course) {
  claim (old trail).points.is_prefix_of(trail.points)

  halfway = from.place.halfway_to(to.place)
  middle = sample(view, match course {
    :great_circle => halfway
    :grid_line => sphere.direction(halfway.lon(), (from.place.lat() + to.place.lat()) / 2.0)
  })

  if is_one_step(view, from, middle, to) { return }
  add_between(edit trail, view, from, middle, course)
  trail.add(point_of(middle.chart))
  add_between(edit trail, view, middle, to, course)
}

fn is_one_step(view: View, from: Sample, middle: Sample, to: Sample) -> Bool {
  if is_hidden(view, from.chart, to.chart) or is_at_torn_pole(view, from.chart, to.chart) {
    return true
  }

  arc = from.place.angle_to(to.place)
  if arc > longest_arc { return false }
  if arc < shortest_arc { return true }

  first = from.chart
  last = to.chart.beside(first.lon)
  start = view.spot(first)
  end = view.spot(last)
  length = start.distance_to(end)

  // Detail is wasted far outside the frame. Both ends count, as the seam may be between them.
  clearance =
    min(distance_outside(view.frame, start), distance_outside(view.frame, view.spot(to.chart)))
  if (last.lon - first.lon).abs() < longest_arc and clearance > 2.0 * length + longest_step {
    return true
  }

  if length > longest_step { return false }

  // The step is cut as a straight line on the chart and drawn as one on the page, so both must fit.
  truth = view.spot(middle.chart.beside(first.lon))
  on_page = Spot { x: (start.x + end.x) / 2.0, y: (start.y + end.y) / 2.0 }
  on_chart =
    view.spot(Chart { lon: (first.lon + last.lon) / 2.0, lat: (first.lat + last.lat) / 2.0 })
  truth.distance_to(on_page) <= tolerance and truth.distance_to(on_chart) <= tolerance
}

// What's beyond a limit is a cap of at most half the globe, so an arc between two of its points
// stays in it. The margin keeps out an arc that's on the limit, but for a rounding error.
fn is_hidden(view: View, from: Chart, to: Chart) -> Bool {
  (low, high) = view.projection.limits()
  max(from.lat, to.lat) < low - 1e-8 or min(from.lat, to.lat) > high + 1e-8
}

fn distance_outside(frame: Rect, spot: Spot) -> F64 {
  max(
    max(F64(frame.low.x) - spot.x, spot.x - F64(frame.high.x)),
    max(F64(frame.low.y) - spot.y, spot.y - F64(frame.high.y)),
  )
}
