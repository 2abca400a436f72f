// Draws an outline: its land, its lakes and their coasts.
part of drawing

fn draw_outline(view: View, outline: Outline) -> Marks {
  claim fits(view.frame, result)
  claim has_no_streak(view, [:outline(outline)], result)
  claim (result.fate() == :whole) == is_whole(view, :outline(outline))
  claim if has_hidden_corner(view, :outline(outline)) { result.fate() != :whole }

  (shore, shore_cuts) = draw_ring(view, outline.shore, is_hole: false)
  var marks = shore, lake_cuts = List<Cut>()
  shore_patches = marks.land.size
  for i, hole in outline.holes {
    // The outline is cut as soon as one of its rings is.
    invariant marks.is_cut
      == (not is_whole_ring(view, outline.shore, false)
        or any j in 0..i { not is_whole_ring(view, outline.holes[j], true) })

    // While nothing is cut, something is drawn and no coast is hidden.
    invariant marks.is_cut
      or (not marks.is_blank()
        and not has_hidden_coast(view, outline.shore)
        and every j in 0..i { not has_hidden_coast(view, outline.holes[j]) })

    (lake, cuts) = draw_ring(view, hole, is_hole: true)
    marks.add(lake)
    lake_cuts.append(cuts)
  }

  // An outline is kept if it has a coast in view, or is whole without one, as a band from pole to
  // pole can be. Any other may be in view only by its fill.
  if not marks.is_cut or not marks.coasts.is_empty() { return marks }

  areas = Areas { in_shore: area_of(marks.land[..shore_patches]), land: area_of(marks.land) }
  match what_shows(scene_of(view, outline, areas, shore_cuts, lake_cuts), areas.land_left()) {
    :land => marks
    :spit(coasts) => Marks { ..marks, coasts }
    :nothing => Marks {}
  }
}

// Also returns the file's cuts in the ring, which it leaves undrawn.
fn draw_ring(view: View, ring: Ring, is_hole: Bool) -> (Marks, List<Cut>) {
  claim fits(view.frame, result.0)
    and result.0.routes.is_empty()
    and result.0.coast_lines.is_empty()
  claim every patch in result.0.land { is_fill_of(view, ring, patch) }
  claim every run in result.0.coasts { is_coast_of(view, ring, run) }
  claim result.0.is_cut == not is_whole_ring(view, ring, is_hole)
  claim if result.0.is_blank() or has_hidden_coast(view, ring) { result.0.is_cut }
  claim are_edges_of(ring, result.1)

  boundary = boundary_of(ring)
  filled = boundary.fill(view, is_hole)
  spec is_fill_cut = filled.is_cut
  var marks = Marks { land: filled.rings, is_cut: filled.is_cut }
  for i, coast in boundary.coasts {
    invariant marks.is_cut
      == (is_fill_cut
        or any j in 0..i { not is_whole_line(view, boundary.coasts[j], boundary.course) })
    invariant marks.is_cut or marks.coasts.size == i
    invariant marks.is_cut or every j in 0..i {
      every corner in boundary.coasts[j] { not is_hidden(view, corner) }
    }

    ink = stroke.of_trail(view, trail_of(view, coast, boundary.course))
    marks.coasts.extend(ink.runs)
    if ink.is_cut { marks.is_cut = true }
  }

  if marks.is_blank() { marks.is_cut = true }
  (marks, boundary.cuts)
}

// All that's needed to draw a ring, whether it's a band or not.
data Boundary {
  corners: List<Vector>,  // These go round its land, along its coasts and its cuts alike.
  course: Course,
  aim: F64,  // The area to aim for, which decides the side that's filled.
  coasts: List<List<Position>>,
  cuts: List<Cut>,
}

fn boundary_of(ring: Ring) -> Boundary {
  // The claims against streaks go by this.
  claim (result.course == :great_circle) == not parallels.goes_round_box(ring)

  claim every coast in result.coasts { coast.size >= 2 }
  claim are_edges_of(ring, result.cuts)
  claim if parallels.goes_round_box(ring) {
    every corner in ring[..4] {
      corner.lat.abs() == 90.0 or has_corner(result.coasts, corner)
    }
  } else {
    result.coasts.size > 0 and has_all_but_cuts(result.coasts, ring)
  }

  if parallels.band_of(ring) is some(band) {
    return Boundary {
      corners: band.border(),
      course: :grid_line,
      aim: band.area(),
      coasts: band.coasts(),
      cuts: [],
    }
  }

  (coasts, cuts) = coasts_and_cuts(ring)
  Boundary {
    corners: sphere.corners(ring),
    course: :great_circle,
    aim: fill.smaller_side,
    coasts,
    cuts,
  }
}

fn Boundary.trail(self, view: View) -> Trail { trace.follow(view, @corners, @course) }

fn Boundary.fill(self, view: View, is_hole: Bool) -> fill.Patch {
  fill.inside(view, @trail(view), @aim, is_hole)
}
