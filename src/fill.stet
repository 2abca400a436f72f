// Turns a ring on the globe into rings on the page, to be filled by the nonzero rule. Between them
// they wind once around each point of land, and a hole's wind the other way, to cancel that.
part fill_rules

import math { pi }
import ./clip { Point, Rect, Segment, edge_to, is_within, is_within_edge }
import ./seam { Trail, degree, half_turn, turn }
import ./stroke { all_inside, is_on_map, shows }
import ./trace { chart_of, dot_of }
import ./view { View }

pub data Patch {
  rings: List<List<Point>> = [],
  is_cut: Bool = false,  // Some of it is missing, or it's in pieces.
}

// The area of a sphere of radius 1.
const globe_area = 4.0 * pi

// The area to aim for, to fill a ring's smaller side. It's a little over 0, so that a ring that
// halves the globe encloses its left side, however each map rounds it.
pub const smaller_side = 1e-7

// Fills one side of a trail that ends where it began: the one whose area is nearer to `aim`, if the
// area on its right is counted as negative.
pub fn inside(view: View, trail: Trail, aim: F64, is_hole: Bool) -> Patch {
  claim all_inside(view.frame, result.rings)
  claim every ring in result.rings { has_no_streak(view, trail, ring) }
  claim result.is_cut == not stays_in_view(view, trail, aim, is_hole)

  on_page(view, on_chart(trail, aim, is_hole))
}

fn on_chart(trail: Trail, aim: F64, is_hole: Bool) -> List<List<Point>> {
  claim every ring in result { keeps_to(trail, ring) }

  (ring, area) = closed_on_chart(trail, aim)
  var rings: List<List<Point>> = [ring]
  var enclosed = area

  // No ring on the chart can enclose both poles, so such land is the globe less what it encloses.
  excess = area - aim
  if excess.abs() > globe_area / 2.0 {
    rings.push(if excess > 0.0 { whole_chart().reversed() } else { whole_chart() })
    enclosed -= globe_area.copysign(excess)
  }

  if (enclosed < 0.0) != is_hole {
    for edit each in rings {
      proof reversed_keeps_to(trail, each)
      each.reverse()
    }
  }

  rings
}

// All of the globe that's in view.
pub fn globe(view: View) -> Patch { on_page(view, [whole_chart()]) }

fn whole_chart() -> List<Point> {
  pole = 90 * degree
  [
    Point { x: -half_turn, y: -pole },
    Point { x: half_turn, y: -pole },
    Point { x: half_turn, y: pole },
    Point { x: -half_turn, y: pole },
    Point { x: -half_turn, y: -pole },
  ]
}

// A ring that goes round the chart's axis ends a turn from where it began. This closes it by way of
// the pole that gives the area nearer to `aim`, and returns that too, positive if it's
// counterclockwise.
fn closed_on_chart(trail: Trail, aim: F64) -> (List<Point>, F64) {
  claim keeps_to(trail, result.0)

  var ring = trail.points
  first = ring[0]
  last = ring[ring.size - 1]
  to_north = area_to_north_pole(ring)
  if first == last { return (ring, to_north) }

  to_south = to_north - globe_area * F64((last.x - first.x) / turn)
  (pole, area) = if (to_north - aim).abs() <= (to_south - aim).abs() {
    (90 * degree, to_north)
  } else {
    (-90 * degree, to_south)
  }

  ring.extend([Point { x: last.x, y: pole }, Point { x: first.x, y: pole }, first])
  (ring, area)
}

// Adds up the spherical triangles between each step and the pole. It goes by the same longitudes as
// the drawing does, so the two agree on which side of a pole a step passes, however close it is.
fn area_to_north_pole(path: [Point]) -> F64 {
  var area = 0.0
  for i in 1..path.size {
    from = (90.0 - chart_of(path[i - 1]).lat).to_radians() / 2.0
    to = (90.0 - chart_of(path[i]).lat).to_radians() / 2.0
    sweep = (F64(path[i].x - path[i - 1].x) / F64(degree)).to_radians()
    sines = from.sin() * to.sin()
    area += 2.0 * (sines * sweep.sin()).atan2(from.cos() * to.cos() + sines * sweep.cos())
  }

  area
}

fn on_page(view: View, rings: [List<Point>]) -> Patch {
  claim all_inside(view.frame, result.rings)
  claim every trail: Trail {
    if every ring in rings { keeps_to(trail, ring) } {
      every ring in result.rings { has_no_streak(view, trail, ring) }
    }
  }

  claim result.is_cut == (rings.size > 1 or any ring in rings { not fits_map(view, ring) })

  var patch = Patch { is_cut: rings.size > 1 }
  for ring in rings {
    (first_lap, last_lap) = laps_of(view, ring)
    for lap in first_lap..last_lap + 1 {
      (visible, is_cut) = lap_on_page(view, ring, lap)
      if is_cut { patch.is_cut = true }
      if visible.size >= 3 { patch.rings.push(visible) }
    }
  }

  patch
}

// Returns what shows of the ring, `lap` turns west of where it is, and true if that isn't all of
// it.
fn lap_on_page(view: View, ring: [Point], lap: Int) -> (List<Point>, Bool) {
  claim every point in result.0 { view.frame.has(point) }
  claim every trail: Trail {
    if keeps_to(trail, ring) { has_no_streak(view, trail, result.0) }
  }

  claim result.1 == not fits_lap(view, ring, lap)

  window = trace.window(view)
  moved = moved_ring(ring, lap)
  on_map = window.clip_ring(moved)
  projected = flattened(view, on_map)
  spec bent = bent_along_rim(view, on_map)
  visible = view.frame.clip_ring(projected)
  prove every trail: Trail {
    if keeps_to(trail, ring) { has_no_streak(view, trail, visible) }
  } by {
    prove every i in 0..ring.size { bounds_land(trail, edge_to(moved, i)) } by {
      moved_keeps_to(trail, edge_to(ring, i), edge_to(moved, i), lap)
    }

    prove every i in 0..on_map.size { bounds_visible_land(view, trail, edge_to(on_map, i)) }
    prove every i in 0..bent.size { bounds_visible_land(view, trail, edge_to(bent, i)) }
    prove every i in 0..projected.size { follows(view, trail, edge_to(projected, i)) }
  }

  (visible, not has_all(window, moved) or not has_all(view.frame, projected))
}

fn moved_ring(ring: [Point], laps: Int) -> List<Point> {
  ring.map(point => seam.moved_back(point, laps))
}

fn flattened(view: View, ring: [Point]) -> List<Point> { project(view, bent_along_rim(view, ring)) }

fn has_all(rect: Rect, points: [Point]) -> Bool { points.all(point => rect.has(point)) }

// Returns the first and the last lap that a ring enters. Touching a seam doesn't count.
fn laps_of(view: View, ring: [Point]) -> (Int, Int) {
  if not view.projection.has_seam() { return (0, 0) }
  var west = ring[0].x, east = ring[0].x
  for point in ring {
    west = min(west, point.x)
    east = max(east, point.x)
  }

  (seam.lap_of(west), seam.lap_of(east - 1))
}

// Adds corners to the edges that are curved on the page.
fn bent_along_rim(view: View, ring: [Point]) -> List<Point> {
  claim every i in 0..result.size { is_within_edge(edge_to(result, i), ring) }

  var bent = List<Point>()
  for i, from in ring {
    invariant every j in 1..bent.size {
      is_within_edge(Segment { from: bent[j - 1], to: bent[j] }, ring)
    }

    invariant if i == 0 {
      bent.is_empty()
    } else {
      bent.size > 0
        and bent[0] == ring[0]
        and clip.spans(edge_to(ring, i % ring.size), bent[bent.size - 1])
    }

    bent.push(from)
    to = ring[(i + 1) % ring.size]
    if follows_curved_rim(view, from, to) { bent.extend(whole_degrees_between(from, to)) }
  }

  bent
}

// Whole degrees give every ring the same corners, so that a run there and back cancels.
fn whole_degrees_between(from: Point, to: Point) -> List<Point> {
  claim every point in result { clip.spans(Segment { from, to }, point) }

  var points = List<Point>()
  for lon in min(from.x, to.x).floor_div(degree) + 1..max(from.x, to.x).ceil_div(degree) {
    points.push(Point { x: lon * degree, y: from.y })
  }

  if to.x < from.x { points.reverse() }
  points
}

fn project(view: View, ring: [Point]) -> List<Point> {
  claim every i in 0..result.size { shows_edge(view, ring, edge_to(result, i)) }

  var projected = List<Point>()
  for i, corner in ring {
    invariant every j in 1..projected.size {
      shows_edge(view, ring, Segment { from: projected[j - 1], to: projected[j] })
    }

    invariant if i == 0 {
      projected.is_empty()
    } else {
      dot_of(view, ring[0]) returns _
        and dot_of(view, ring[i - 1]) returns _
        and projected.first() == dot_of(view, ring[0])
        and projected.last() == dot_of(view, ring[i - 1])
    }

    dot = dot_of(view, corner)
    prove if projected.last() is some(last) {
      shows(view, edge_to(ring, i), Segment { from: last, to: dot })
    }

    add_corner(edit projected, dot)
  }

  prove if projected.size > 0 { shows(view, edge_to(ring, 0), edge_to(projected, 0)) }
  projected
}

// Returns true if an edge runs along the horizon, or along the arc that a cone makes of a pole.
fn follows_curved_rim(view: View, from: Point, to: Point) -> Bool {
  window = trace.window(view)
  is_on_limit = from.y == to.y and (from.y == window.low.y or from.y == window.high.y)
  view.projection.method.family != :cylindrical
    and (is_on_limit or trace.is_at_torn_pole(view, chart_of(from), chart_of(to)))
}

// Leaves out repeats and spikes, such as the trip to an azimuthal map's center and back.
fn add_corner(edit ring: List<Point>, corner: Point) {
  if ring.get(ring.size - 2) == corner {
    ring.truncate(ring.size - 1)
  } else if ring.last() != corner {
    ring.push(corner)
  }
}
