// The terms that the claims about drawing are stated in. The rules are numbered as in NOTES.md.
part of drawing

// Rule 4: nothing is outside the frame.
pub spec fn fits(frame: Rect, marks: Marks) -> Bool {
  all_inside(frame, marks.land)
    and all_inside(frame, marks.coasts)
    and all_inside(frame, marks.coast_lines)
    and all_inside(frame, marks.routes)
    and every point in marks.places { frame.has(point) }
}

spec fn has_corner(lines: [List<Position>], corner: Position) -> Bool {
  any line in lines {
    any position in line { identical(position, corner) }
  }
}

spec fn is_edge_at(line: [Position], i: Int, from: Position, to: Position) -> Bool {
  1 <= i < line.size and identical(line[i - 1], from) and identical(line[i], to)
}

spec fn has_edge(lines: [List<Position>], from: Position, to: Position) -> Bool {
  any line in lines {
    any i in 1..line.size { is_edge_at(line, i, from, to) }
  }
}

spec fn has_all_but_cuts(coasts: [List<Position>], ring: Ring) -> Bool {
  every i in 1..ring.size {
    is_file_cut(ring[i - 1], ring[i], polar_latitude(ring))
      or has_edge(coasts, ring[i - 1], ring[i])
  }
}

spec fn are_edges_of(ring: Ring, cuts: [Cut]) -> Bool {
  every cut in cuts {
    any i in 1..ring.size { is_edge_at(ring, i, cut.from, cut.to) }
  }
}

spec fn is_ink_of(view: View, line: [Position], course: Course, run: [Point]) -> Bool {
  trail_of(view, line, course) returns _
    and stroke.has_no_streak(view, trail_of(view, line, course), run)
}

spec fn is_coast_of(view: View, ring: Ring, run: [Point]) -> Bool {
  opaque
  (boundary_of(ring) returns _ and any coast in boundary_of(ring).coasts {
    is_ink_of(view, coast, boundary_of(ring).course, run)
  }) or any i in 1..ring.size { is_ink_of(view, [ring[i - 1], ring[i]], :great_circle, run) }
}

spec fn is_line_of(view: View, shape: Shape, run: [Point]) -> Bool {
  match shape {
    :place(_) => false
    :route(line) | :coast(line) => is_ink_of(view, line, course_of(line), run)
    :outline(outline) => is_coast_of(view, outline.shore, run)
      or any hole in outline.holes { is_coast_of(view, hole, run) }
  }
}

spec fn is_fill_of(view: View, ring: Ring, patch: [Point]) -> Bool {
  opaque
  boundary_of(ring) returns _
    and boundary_of(ring).trail(view) returns _
    and fill.has_no_streak(view, boundary_of(ring).trail(view), patch)
}

spec fn is_land_of(view: View, shape: Shape, patch: [Point]) -> Bool {
  :outline(outline) = shape else return false
  is_fill_of(view, outline.shore, patch)
    or any hole in outline.holes { is_fill_of(view, hole, patch) }
}

spec fn are_lines_of(view: View, shapes: [Shape], runs: [Run]) -> Bool {
  opaque
  every run in runs {
    any shape in shapes { is_line_of(view, shape, run) }
  }
}

spec fn are_land_of(view: View, shapes: [Shape], patches: [List<Point>]) -> Bool {
  opaque
  every patch in patches {
    any shape in shapes { is_land_of(view, shape, patch) }
  }
}

// Rule 1: every line and every patch of land keeps to one of the feature's shapes.
pub spec fn has_no_streak(view: View, shapes: [Shape], marks: Marks) -> Bool {
  are_lines_of(view, shapes, marks.routes)
    and are_lines_of(view, shapes, marks.coasts)
    and are_lines_of(view, shapes, marks.coast_lines)
    and are_land_of(view, shapes, marks.land)
}

spec fn has_runs(view: View, line: [Position], course: Course, count: Int) -> Bool {
  trail_of(view, line, course) returns _
    and stroke.of_trail(view, trail_of(view, line, course)) returns _
    and stroke.of_trail(view, trail_of(view, line, course)).runs.size == count
}

spec fn is_whole_line(view: View, line: [Position], course: Course) -> Bool {
  opaque
  has_runs(view, line, course, 1) and stroke.stays_in_view(view, trail_of(view, line, course))
}

spec fn is_whole_ring(view: View, ring: Ring, is_hole: Bool) -> Bool {
  opaque
  if not (boundary_of(ring) returns _) { return false }
  boundary = boundary_of(ring)
  boundary.trail(view) returns _
    and fill.stays_in_view(view, boundary.trail(view), boundary.aim, is_hole)
    and every coast in boundary.coasts { is_whole_line(view, coast, boundary.course) }
    and (boundary.coasts.size > 0
      or (boundary.fill(view, is_hole) returns _ and boundary.fill(view, is_hole).rings.size > 0))
}

// Rule 3: a shape is whole if all of it is in view, and each of its lines is in one piece.
spec fn is_whole(view: View, shape: Shape) -> Bool {
  opaque
  match shape {
    :place(position) => is_located(view, position)
    :route(line) | :coast(line) => is_whole_line(view, line, course_of(line))
    :outline(outline) => is_whole_ring(view, outline.shore, false)
      and every hole in outline.holes { is_whole_ring(view, hole, true) }
  }
}

spec fn are_whole(view: View, shapes: [Shape]) -> Bool {
  shapes.size > 0 and every shape in shapes { is_whole(view, shape) }
}

spec fn is_located(view: View, position: Position) -> Bool {
  view.locate(position.vector()) returns _ and view.locate(position.vector()) is not none
}

spec fn is_hidden(view: View, corner: Position) -> Bool {
  trace.charted(view, corner.vector()) returns _
    and stroke.is_out_of_view(view, trace.charted(view, corner.vector()))
}

spec fn has_hidden_coast(view: View, ring: Ring) -> Bool {
  if parallels.goes_round_box(ring) {
    return any corner in ring[..4] { corner.lat.abs() < 90.0 and is_hidden(view, corner) }
  }

  any i in 1..ring.size {
    not is_file_cut(ring[i - 1], ring[i], polar_latitude(ring))
      and (is_hidden(view, ring[i - 1]) or is_hidden(view, ring[i]))
  }
}

// The harm that rule 3 guards against, in terms of the positions that the teacher gave: a feature
// is reported as whole, though one of them isn't on her map.
spec fn has_hidden_corner(view: View, shape: Shape) -> Bool {
  opaque
  match shape {
    :place(position) => not is_located(view, position)
    :route(line) | :coast(line) => any corner in line { is_hidden(view, corner) }
    :outline(outline) => has_hidden_coast(view, outline.shore)
      or any hole in outline.holes { has_hidden_coast(view, hole) }
  }
}

spec fn leaves_no_mark(view: View, shape: Shape) -> Bool {
  opaque
  match shape {
    :place(position) => not is_located(view, position)
    :route(line) | :coast(line) => has_runs(view, line, course_of(line), 0)
    :outline(outline) =>
      draw_outline(view, outline) returns _ and draw_outline(view, outline).is_blank()
  }
}

// Rule 3, for one feature.
pub spec fn is_fair(view: View, shapes: [Shape], fate: Fate) -> Bool {
  opaque
  (fate == :whole) == are_whole(view, shapes)
    and (fate == :out_of_view) == (every shape in shapes { leaves_no_mark(view, shape) })
    and (fate != :whole or every shape in shapes { not has_hidden_corner(view, shape) })
}
