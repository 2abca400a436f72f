// Draws an outline: its land, its lakes and their coasts.
part of drawing

// In square dots. Rounding leaves slivers along the map's rim that add up to less than this.
const sliver_area = F64(10 * mm * mm)

fn draw_outline(view: View, outline: Outline) -> Marks {
  claim fits(view.frame, result)
  claim has_no_streak(view, [:outline(outline)], result)
  claim (result.fate() == :whole) == is_whole(view, :outline(outline))
  claim if has_hidden_corner(view, :outline(outline)) { result.fate() != :whole }

  var marks = draw_ring(view, outline.shore, is_hole: false)
  shore_patches = marks.land.size
  for i, hole in outline.holes {
    invariant marks.is_cut
      == (not is_whole_ring(view, outline.shore, false)
        or any j in 0..i { not is_whole_ring(view, outline.holes[j], true) })

    // While nothing is cut, something is drawn and no coast is hidden.
    invariant marks.is_cut
      or (not marks.is_blank()
        and not has_hidden_coast(view, outline.shore)
        and every j in 0..i { not has_hidden_coast(view, outline.holes[j]) })

    part = draw_ring(view, hole, is_hole: true)
    marks.add(part)
  }

  // A band from pole to pole can be whole with no coast at all.
  if not marks.is_cut or not marks.coasts.is_empty() { return marks }
  area = area_of(marks.land)
  shore_area = area_of(marks.land[..shore_patches])

  // With a lake in view, no cut is a coast. If the lake's halves stop just short of the date line,
  // the strip between them doesn't count as land either.
  if shore_area - area >= sliver_area
      or outline.holes.any(hole => not cuts_in_view(view, hole).is_empty()) {
    has_land = area >= max(sliver_area, shore_area / 2.0)
      or (area > 0.0 and land_ends_at_date_line(view, outline))
    return if has_land { marks } else { Marks {} }
  }

  // With no edge in view, the map is all land or all sea, and at sea the rings cancel out.
  cuts = cuts_in_view(view, outline.shore)
  if cuts.is_empty() and area < sliver_area { return Marks {} }

  // An edge with no land beside it wasn't a cut after all, but a spit that's too thin to fill.
  if area == 0.0 { marks.coasts = cuts }
  marks
}

fn area_of(land: [List<Point>]) -> F64 { land.map(ring => clip.signed_area(ring)).sum().abs() }

// Returns true if the map has a stretch of the date line with land on just one side. An odd number
// of edges run along such a stretch, since each one parts land from water.
fn land_ends_at_date_line(view: View, outline: Outline) -> Bool {
  var ends = List<Position>()
  for ring in [outline.shore] + outline.holes {
    for i in 1..ring.size {
      if is_along_date_line(ring[i - 1], ring[i]) { ends.extend(ring[i - 1..i + 1]) }
    }
  }

  ends.sort_by(end => end.lat)
  for stretch in ends.chunks(2) {
    [south, north] = stretch else panic("each edge has two ends")
    meridian = [south, Position { lon: south.lon, lat: north.lat }]
    if south.lat < north.lat and stroke.comes_inside(view, trail_of(view, meridian)) { return true }
  }

  false
}

// Returns the lines that the file's cuts would make, for those that come inside the map.
fn cuts_in_view(view: View, ring: Ring) -> List<Run> {
  claim all_inside(view.frame, result)
  claim every run in result { is_coast_of(view, ring, run) }

  if is_band(ring) { return [] }
  polar = polar_latitude(ring)
  var runs = List<Run>()
  for i in 1..ring.size {
    if not is_file_cut(ring[i - 1], ring[i], polar) { continue }
    trail = trail_of(view, [ring[i - 1], ring[i]])
    if stroke.comes_inside(view, trail) { runs.extend(stroke.of_trail(view, trail).runs) }
  }

  runs
}

fn draw_ring(view: View, ring: Ring, is_hole: Bool) -> Marks {
  claim fits(view.frame, result) and result.routes.is_empty() and result.coast_lines.is_empty()
  claim every patch in result.land { is_fill_of(view, ring, patch) }
  claim every run in result.coasts { is_coast_of(view, ring, run) }
  claim result.is_cut == not is_whole_ring(view, ring, is_hole)
  claim if result.is_blank() or has_hidden_coast(view, ring) { result.is_cut }

  filled = fill_of(view, ring, is_hole)
  spec is_fill_cut = filled.is_cut
  var marks = Marks { land: filled.rings, is_cut: filled.is_cut }
  coasts = coasts_of(ring)
  for i, coast in coasts {
    invariant marks.is_cut
      == (is_fill_cut or any j in 0..i { not is_whole_line(view, coasts[j], coast_course(ring)) })
    invariant marks.is_cut or marks.coasts.size == i
    invariant marks.is_cut or every j in 0..i {
      every corner in coasts[j] { not is_hidden(view, corner) }
    }

    ink = stroke.of_trail(view, trail_of(view, coast, coast_course(ring)))
    marks.coasts.extend(ink.runs)
    if ink.is_cut { marks.is_cut = true }
  }

  if marks.is_blank() { marks.is_cut = true }
  marks
}

fn is_band(ring: Ring) -> Bool { parallels.band_of(ring) is not none }

fn coast_course(ring: Ring) -> Course {
  // The claims against streaks go by this.
  claim (result == :great_circle) == not parallels.goes_round_box(ring)

  if is_band(ring) { :grid_line } else { :great_circle }
}

fn aim_of(ring: Ring) -> F64 { parallels.band_of(ring)?.area() else fill.smaller_side }

// A ring's way across the chart, with its coasts and its cuts alike.
fn border_of(view: View, ring: Ring) -> Trail {
  band = parallels.band_of(ring) else return trail_of(view, ring)
  trace.follow(view, band.border(), :grid_line)
}

fn fill_of(view: View, ring: Ring, is_hole: Bool) -> fill.Patch {
  fill.inside(view, border_of(view, ring), aim_of(ring), is_hole)
}

// Returns the stretches of a ring that are real coast, and not the file's cuts.
fn coasts_of(ring: Ring) -> List<List<Position>> {
  claim every coast in result { coast.size >= 2 }
  claim is_band(ring) or result.size > 0
  claim if is_band(ring) {
    every corner in ring[..4] { corner.lat.abs() == 90.0 or has_corner(result, corner) }
  }

  claim is_band(ring) or every i in 1..ring.size {
    is_file_cut(ring[i - 1], ring[i], polar_latitude(ring))
      or has_edge(result, ring[i - 1], ring[i])
  }

  if parallels.band_of(ring) is some(band) { return band.coasts() }
  polar = polar_latitude(ring)
  var coasts = List<List<Position>>(), start = 0
  for end in 1..ring.size + 1 {
    invariant 0 <= start < end and (end <= ring.size or start == ring.size)
    invariant every i in 1..min(start + 1, ring.size) {
      is_file_cut(ring[i - 1], ring[i], polar) or has_edge(coasts, ring[i - 1], ring[i])
    }

    if end < ring.size and not is_file_cut(ring[end - 1], ring[end], polar) { continue }
    if end - start >= 2 { coasts.push(ring[start..end]) }
    start = end
  }

  if coasts.is_empty() { [ring] } else { coasts }
}
