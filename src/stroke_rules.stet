// The terms that the claims about lines are stated in. The rules are numbered as in NOTES.md.
part of stroke

pub spec fn all_inside(frame: Rect, runs: [List<Point>]) -> Bool {
  every run in runs {
    every point in run { frame.has(point) }
  }
}

// Returns true if a line on the page lies within the image of a piece of the chart.
pub spec fn shows(view: View, piece: Segment, line: Segment) -> Bool {
  dot_of(view, piece.from) returns _
    and dot_of(view, piece.to) returns _
    and is_within(line, Segment { from: dot_of(view, piece.from), to: dot_of(view, piece.to) })
}

// Returns true if the piece is all on the map, so that it crosses neither the seam nor the horizon.
pub spec fn is_on_map(view: View, piece: Segment) -> Bool {
  trace.window(view) returns _
    and trace.window(view).has(piece.from)
    and trace.window(view).has(piece.to)
}

// Returns true if a line on the page shows a piece of one step of the trail.
spec fn follows(view: View, trail: Trail, line: Segment) -> Bool {
  any piece: Segment {
    is_on_map(view, piece) and trail.has_piece(piece) and shows(view, piece, line)
  }
}

// Rule 1, for a line: the pen only ever moves along the trail.
pub spec fn has_no_streak(view: View, trail: Trail, run: [Point]) -> Bool {
  opaque
  every i in 1..run.size {
    follows(view, trail, Segment { from: run[i - 1], to: run[i] })
  }
}

// Returns true if the place is beyond the map's latitudes or outside the frame. One on the seam has
// to be outside at both edges. A torn pole is a whole edge, so it's never said to be outside.
pub spec fn is_out_of_view(view: View, place: Point) -> Bool {
  if not (trace.window(view) returns _) { return false }
  not is_in_latitudes(trace.window(view), place)
    or (not is_torn(view, Segment { from: place, to: place }) and every point: Point {
      if is_same_place(point, place) and trace.window(view).has(point) {
        not is_framed(view, point)
      }
    })
}

spec fn is_framed(view: View, point: Point) -> Bool {
  dot_of(view, point) returns _ and view.frame.has(dot_of(view, point))
}

spec fn fits_frame(view: View, piece: Segment) -> Bool {
  is_torn(view, piece) or (is_framed(view, piece.from) and is_framed(view, piece.to))
}

// Returns true if the trail keeps within the map's latitudes and the frame.
pub spec fn stays_in_view(view: View, trail: Trail) -> Bool {
  trace.window(view) returns _
    and pieces_on_map(view, trail) returns _
    and (every point in trail.points { is_in_latitudes(trace.window(view), point) })
    and (every piece in pieces_on_map(view, trail) { fits_frame(view, piece) })
}

spec fn has_ink_at(runs: [Run], dot: Point) -> Bool {
  any run in runs { run.has(dot) }
}

spec fn keeps_to(view: View, pieces: [Segment], run: [Point]) -> Bool {
  every i in 1..run.size {
    any piece in pieces { shows(view, piece, Segment { from: run[i - 1], to: run[i] }) }
  }
}

spec fn is_inked(view: View, piece: Segment, runs: [Run]) -> Bool {
  if not is_torn(view, piece) and is_framed(view, piece.from) and is_framed(view, piece.to) {
    has_ink_at(runs, dot_of(view, piece.from)) and has_ink_at(runs, dot_of(view, piece.to))
  } else {
    true
  }
}
