// The terms that the claims about land are stated in. The rules are numbered as in NOTES.md.
part of fill

// Land that holds one of the chart's poles is closed by way of a meridian and that pole.
spec fn is_closing(piece: Segment) -> Bool {
  piece.from.x == piece.to.x or (piece.from.y == piece.to.y and piece.to.y.abs() == 90 * degree)
}

spec fn bounds_land(trail: Trail, piece: Segment) -> Bool {
  trail.has_piece(piece) or is_closing(piece)
}

spec fn keeps_to(trail: Trail, ring: [Point]) -> Bool {
  every i in 0..ring.size { bounds_land(trail, edge_to(ring, i)) }
}

// The map's rim is its seam, its horizon and its highest latitudes.
spec fn bounds_visible_land(view: View, trail: Trail, piece: Segment) -> Bool {
  is_on_map(view, piece) and (bounds_land(trail, piece) or trace.window(view).is_bordered_by(piece))
}

spec fn follows(view: View, trail: Trail, line: Segment) -> Bool {
  any piece: Segment {
    bounds_visible_land(view, trail, piece) and shows(view, piece, line)
  }
}

// Rule 1, for land: on the page, its edge only leaves the trail to follow the frame or the map's
// rim, or to close round a pole.
pub spec fn has_no_streak(view: View, trail: Trail, ring: [Point]) -> Bool {
  opaque
  every i in 0..ring.size {
    view.frame.is_bordered_by(edge_to(ring, i)) or follows(view, trail, edge_to(ring, i))
  }
}

spec fn fits_lap(view: View, ring: [Point], lap: Int) -> Bool {
  moved_ring(ring, lap) returns _
    and trace.window(view) returns _
    and (every point in moved_ring(ring, lap) { trace.window(view).has(point) })
    and flattened(view, moved_ring(ring, lap)) returns _
    and (every dot in flattened(view, moved_ring(ring, lap)) { view.frame.has(dot) })
}

spec fn fits_map(view: View, ring: [Point]) -> Bool {
  laps_of(view, ring) returns _
    and every lap in laps_of(view, ring).0..laps_of(view, ring).1 + 1 { fits_lap(view, ring, lap) }
}

// Returns true if the land is one ring, and none of it is over the map's rim or outside the frame.
pub spec fn stays_in_view(view: View, trail: Trail, aim: F64, is_hole: Bool) -> Bool {
  on_chart(trail, aim, is_hole) returns _
    and on_chart(trail, aim, is_hole) is [ring]
    and fits_map(view, ring)
}

proof fn reversed_keeps_to(trail: Trail, ring: [Point]) {
  claim if keeps_to(trail, ring) { keeps_to(trail, ring.reversed()) }

  prove every i in 0..ring.size {
    edge_to(ring.reversed(), i).from == edge_to(ring, if i == 0 { 0 } else { ring.size - i }).to
      and edge_to(ring.reversed(), i).to
        == edge_to(ring, if i == 0 { 0 } else { ring.size - i }).from
  }
}

proof fn moved_keeps_to(trail: Trail, piece: Segment, moved: Segment, lap: Int) {
  require bounds_land(trail, piece)
  require seam.lies_between(moved, lap, piece.from, piece.to)
  claim bounds_land(trail, moved)

  prove every i in 1..trail.points.size {
    every laps: Int {
      if seam.lies_between(piece, laps, trail.points[i - 1], trail.points[i]) {
        seam.lies_between(moved, laps + lap, trail.points[i - 1], trail.points[i])
      }
    }
  }
}

spec fn shows_edge(view: View, ring: [Point], line: Segment) -> Bool {
  any i in 0..ring.size { shows(view, edge_to(ring, i), line) }
}
