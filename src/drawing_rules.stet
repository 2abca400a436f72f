// The terms that the claims about drawing are stated in. The rules are numbered as in NOTES.md.
part of drawing

// Rule 4: nothing is outside the frame.
pub spec fn fits(frame: Rect, marks: Marks) -> Bool {
  all_inside(frame, marks.land)
    and all_inside(frame, marks.coasts)
    and all_inside(frame, marks.routes)
    and every point in marks.places { frame.has(point) }
}

spec fn is_ink_of(view: View, line: [Position], run: [Point]) -> Bool {
  trail_of(view, line) returns _ and stroke.has_no_streak(view, trail_of(view, line), run)
}

spec fn is_coast_of(view: View, ring: Ring, run: [Point]) -> Bool {
  opaque
  coasts_of(ring) returns _ and any coast in coasts_of(ring) { is_ink_of(view, coast, run) }
}

spec fn is_line_of(view: View, shape: Shape, run: [Point]) -> Bool {
  match shape {
    :place(_) => false
    :route(line) | :coast(line) => is_ink_of(view, line, run)
    :outline(outline) => is_coast_of(view, outline.shore, run)
      or any hole in outline.holes { is_coast_of(view, hole, run) }
  }
}

spec fn is_fill_of(view: View, ring: Ring, patch: [Point]) -> Bool {
  opaque
  trail_of(view, ring) returns _ and fill.has_no_streak(view, trail_of(view, ring), patch)
}

spec fn is_land_of(view: View, shape: Shape, patch: [Point]) -> Bool {
  :outline(outline) = shape else return false
  is_fill_of(view, outline.shore, patch)
    or any hole in outline.holes { is_fill_of(view, hole, patch) }
}

spec fn are_lines_of(view: View, shapes: [Shape], runs: [Run]) -> Bool {
  opaque
  every run in runs {
    any shape in shapes { is_line_of(view, shape, run) }
  }
}

spec fn are_land_of(view: View, shapes: [Shape], patches: [List<Point>]) -> Bool {
  opaque
  every patch in patches {
    any shape in shapes { is_land_of(view, shape, patch) }
  }
}

// Rule 1: every line and every patch of land keeps to one of the feature's shapes.
pub spec fn has_no_streak(view: View, shapes: [Shape], marks: Marks) -> Bool {
  are_lines_of(view, shapes, marks.routes)
    and are_lines_of(view, shapes, marks.coasts)
    and are_land_of(view, shapes, marks.land)
}
