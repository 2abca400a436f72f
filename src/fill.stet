// Turns a ring on the globe into rings on the page, to be filled by the nonzero rule. Between them
// they wind once around each point of land, and a hole's wind the other way, to cancel that.
import math { pi }
import ./clip { Point, Rect }
import ./seam { degree, half_turn, turn }
import ./sphere { Vector }
import ./stroke { all_inside }
import ./trace { chart_of }
import ./view { View }

pub data Patch {
  rings: List<List<Point>> = [],
  is_cut: Bool = false,  // Some of it is missing, or it's in pieces.
}

// The area of a sphere of radius 1.
const globe_area = 4.0 * pi

// Fills the smaller side of a ring, whose last corner repeats its first.
pub fn inside(view: View, corners: [Vector], is_hole: Bool = false) -> Patch {
  claim all_inside(view.frame, result.rings)

  (ring, area) = closed_on_chart(trace.follow(view, corners, :great_circle).points)
  var rings: List<List<Point>> = [ring]
  var enclosed = area

  // No ring on the chart can enclose both poles, so such land is the globe less what it encloses.
  if area.abs() > globe_area / 2.0 {
    rings.push(if area > 0.0 { whole_chart().reversed() } else { whole_chart() })
    enclosed -= globe_area.copysign(area)
  }

  if (enclosed < 0.0) != is_hole {
    for edit each in rings { each.reverse() }
  }

  on_page(view, rings)
}

// All of the globe that's in view.
pub fn globe(view: View) -> Patch { on_page(view, [whole_chart()]) }

fn whole_chart() -> List<Point> {
  pole = 90 * degree
  [
    Point { x: -half_turn, y: -pole },
    Point { x: half_turn, y: -pole },
    Point { x: half_turn, y: pole },
    Point { x: -half_turn, y: pole },
    Point { x: -half_turn, y: -pole },
  ]
}

// A ring that goes round the chart's axis ends a turn from where it began. This closes it by way of
// the pole that gives the smaller area, and returns that too, positive if it's counterclockwise.
fn closed_on_chart(take ring: List<Point>) -> (List<Point>, F64) {
  first = ring[0]
  last = ring[ring.size - 1]
  to_north = area_to_north_pole(ring)
  if first == last { return (ring, to_north) }

  to_south = to_north - globe_area * F64((last.x - first.x) / turn)
  (pole, area) = if to_north.abs() <= to_south.abs() {
    (90 * degree, to_north)
  } else {
    (-90 * degree, to_south)
  }

  ring.extend([Point { x: last.x, y: pole }, Point { x: first.x, y: pole }, first])
  (ring, area)
}

// Adds up the spherical triangles between each step and the pole. It goes by the same longitudes as
// the drawing does, so the two agree on which side of a pole a step passes, however close it is.
fn area_to_north_pole(path: [Point]) -> F64 {
  var area = 0.0
  for i in 1..path.size {
    from = (90.0 - chart_of(path[i - 1]).lat).to_radians() / 2.0
    to = (90.0 - chart_of(path[i]).lat).to_radians() / 2.0
    sweep = (F64(path[i].x - path[i - 1].x) / F64(degree)).to_radians()
    sines = from.sin() * to.sin()
    area += 2.0 * (sines * sweep.sin()).atan2(from.cos() * to.cos() + sines * sweep.cos())
  }

  area
}

fn on_page(view: View, rings: [List<Point>]) -> Patch {
  claim all_inside(view.frame, result.rings)

  window = trace.window(view)
  var patch = Patch { is_cut: rings.size > 1 }
  for ring in rings {
    (first_lap, last_lap) = if view.projection.has_seam() { laps_of(ring) } else { (0, 0) }
    for lap in first_lap..last_lap + 1 {
      moved = ring.map(point => seam.moved_back(point, lap))
      projected = project(view, window.clip_ring(moved))
      if not has_all(window, moved) or not has_all(view.frame, projected) { patch.is_cut = true }
      visible = view.frame.clip_ring(projected)
      if visible.size >= 3 { patch.rings.push(visible) }
    }
  }

  patch
}

fn has_all(rect: Rect, points: [Point]) -> Bool { points.all(point => rect.has(point)) }

// Returns the first and the last lap that a ring enters. Touching a seam doesn't count.
fn laps_of(ring: [Point]) -> (Int, Int) {
  var west = ring[0].x, east = ring[0].x
  for point in ring {
    west = min(west, point.x)
    east = max(east, point.x)
  }

  (seam.lap_of(west), seam.lap_of(east - 1))
}

fn project(view: View, ring: [Point]) -> List<Point> {
  var projected = List<Point>()
  for i, from in ring {
    add_corner(edit projected, view.spot(chart_of(from)).rounded())
    to = ring[(i + 1) % ring.size]
    if not follows_curved_rim(view, from, to) { continue }

    // Whole degrees give every ring the same corners, so that a run there and back cancels.
    var degrees = List<Int>()
    for lon in min(from.x, to.x).floor_div(degree) + 1..max(from.x, to.x).ceil_div(degree) {
      degrees.push(lon)
    }

    if to.x < from.x { degrees.reverse() }
    for lon in degrees {
      add_corner(
        edit projected,
        view.spot(chart_of(Point { x: lon * degree, y: from.y })).rounded(),
      )
    }
  }

  projected
}

// Returns true if an edge runs along the horizon, or along the arc that a cone makes of a pole.
fn follows_curved_rim(view: View, from: Point, to: Point) -> Bool {
  window = trace.window(view)
  is_on_limit = from.y == to.y and (from.y == window.low.y or from.y == window.high.y)
  view.projection.method.family != :cylindrical
    and (is_on_limit or trace.is_at_torn_pole(view, chart_of(from), chart_of(to)))
}

// Leaves out repeats and spikes, such as the trip to an azimuthal map's center and back.
fn add_corner(edit ring: List<Point>, corner: Point) {
  if ring.get(ring.size - 2) == corner {
    ring.truncate(ring.size - 1)
  } else if ring.last() != corner {
    ring.push(corner)
  }
}
