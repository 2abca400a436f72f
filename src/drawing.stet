// Draws each feature, and decides what became of it.
part drawing_rules

import ./clip { Point, Rect }
import ./features { Feature, Line, Outline, Ring, Shape }
import ./page { mm }
import ./seam { Trail }
import ./sphere { Position, Vector }
import ./stroke { Run, all_inside }
import ./trace { Course }
import ./view { View }
import ./fill
import ./parallels

pub table Fate | description: Str {
  whole        | "drawn whole"
  clipped      | "clipped"
  out_of_view  | "out of view"
}

// All that one feature puts on the page.
pub data Marks {
  land: List<List<Point>> = [],
  coasts: List<Run> = [],       // The edges of its land.
  coast_lines: List<Run> = [],  // Lines that are marked as coasts.
  routes: List<Run> = [],
  places: List<Point> = [],
  is_cut: Bool = false,  // Some part is missing, or a shape is in pieces.
}

pub data Drawn { name: Text, marks: Marks }

pub fn Marks.is_blank(self) -> Bool {
  @land.is_empty()
    and @coasts.is_empty()
    and @coast_lines.is_empty()
    and @routes.is_empty()
    and @places.is_empty()
}

fn Marks.add(edit self, part: Marks) {
  @land.extend(part.land)
  @coasts.extend(part.coasts)
  @coast_lines.extend(part.coast_lines)
  @routes.extend(part.routes)
  @places.extend(part.places)
  if part.is_cut { @is_cut = true }
}

pub fn Marks.fate(self) -> Fate {
  claim (result == :out_of_view)
    == (@land.size + @coasts.size + @coast_lines.size + @routes.size + @places.size == 0)
  claim if result != :out_of_view { (result == :clipped) == @is_cut }

  if @is_blank() { :out_of_view } else if @is_cut { :clipped } else { :whole }
}

pub fn draw_all(view: View, features: [Feature]) -> List<Drawn> {
  claim result.size == features.size
  claim every i in 0..features.size { result[i].name == features[i].name }
  claim every drawn in result { fits(view.frame, drawn.marks) }
  claim every i, feature in features { has_no_streak(view, feature.shapes, result[i].marks) }
  claim every i, feature in features { is_fair(view, feature.shapes, result[i].marks.fate()) }

  features.map(feature => Drawn { name: feature.name, marks: draw(view, feature.shapes) })
}

fn draw(view: View, shapes: [Shape]) -> Marks {
  claim fits(view.frame, result)
  claim has_no_streak(view, shapes, result)
  claim is_fair(view, shapes, result.fate())

  var marks = Marks {}
  for i, shape in shapes {
    // A feature is blank while all its shapes are, and cut as soon as one isn't whole.
    invariant marks.is_blank() == every j in 0..i { leaves_no_mark(view, shapes[j]) }
    invariant marks.is_cut == any j in 0..i { not is_whole(view, shapes[j]) }

    part = draw_shape(view, shape)
    if part.is_blank() { marks.is_cut = true }
    marks.add(part)
  }

  marks
}

fn course_of(line: Line) -> Course {
  // The claims against streaks go by this, so a line that only crosses the date line mustn't go
  // round.
  claim (result == :great_circle)
    == (line.size > 2
      or line[0].lat != line[1].lat
      or line[0].lat.abs() == 90.0
      or (line[1].lon - line[0].lon).abs() != 360.0)

  if parallels.is_parallel(line) { :grid_line } else { :great_circle }
}

// A line's way across the chart, with its segments bent.
fn trail_of(view: View, line: [Position], course: Course = :great_circle) -> Trail {
  claim result.points.size >= line.size
  claim if any corner in line { is_hidden(view, corner) } {
    any point in result.points { stroke.is_out_of_view(view, point) }
  }

  trace.follow(view, corners_of(line, course), course)
}

fn corners_of(line: [Position], course: Course) -> List<Vector> {
  claim result.size >= line.size
  claim every position in line {
    any vector in result { identical(vector, position.vector()) }
  }

  if course == :grid_line and line is [from, to] { return parallels.once_round(from, to) }
  sphere.corners(line)
}

fn draw_shape(view: View, shape: Shape) -> Marks {
  claim fits(view.frame, result)
  claim has_no_streak(view, [shape], result)
  claim (result.fate() == :whole) == is_whole(view, shape)
  claim result.is_blank() == leaves_no_mark(view, shape)
  claim if has_hidden_corner(view, shape) { result.fate() != :whole }

  match shape {
    :place(position) => Marks {
      places: if view.locate(position.vector()) is some(point) { [point] } else { [] },
    }
    :route(line) => {
      ink = stroke.of_trail(view, trail_of(view, line, course_of(line)))
      Marks { routes: ink.runs, is_cut: ink.is_cut }
    }
    :coast(line) => {
      ink = stroke.of_trail(view, trail_of(view, line, course_of(line)))
      Marks { coast_lines: ink.runs, is_cut: ink.is_cut }
    }
    :outline(outline) => draw_outline(view, outline)
  }
}

// In square dots. Rounding leaves slivers along the map's rim that add up to less than this.
const sliver_area = F64(10 * mm * mm)

fn draw_outline(view: View, outline: Outline) -> Marks {
  claim fits(view.frame, result)
  claim has_no_streak(view, [:outline(outline)], result)
  claim (result.fate() == :whole) == is_whole(view, :outline(outline))
  claim if has_hidden_corner(view, :outline(outline)) { result.fate() != :whole }

  var marks = draw_ring(view, outline.shore, is_hole: false)
  shore_patches = marks.land.size
  for i, hole in outline.holes {
    invariant marks.is_cut
      == (not is_whole_ring(view, outline.shore, false)
        or any j in 0..i { not is_whole_ring(view, outline.holes[j], true) })

    // While nothing is cut, something is drawn and no coast is hidden.
    invariant marks.is_cut
      or (not marks.is_blank()
        and not has_hidden_coast(view, outline.shore)
        and every j in 0..i { not has_hidden_coast(view, outline.holes[j]) })

    part = draw_ring(view, hole, is_hole: true)
    marks.add(part)
  }

  // A band from pole to pole can be whole with no coast at all.
  if not marks.is_cut or not marks.coasts.is_empty() { return marks }
  area = area_of(marks.land)
  shore_area = area_of(marks.land[..shore_patches])

  // With a lake in view, no cut is a coast. If the lake's halves stop just short of the date line,
  // the strip between them doesn't count as land either.
  if shore_area - area >= sliver_area
      or outline.holes.any(hole => not cuts_in_view(view, hole).is_empty()) {
    has_land = area >= max(sliver_area, shore_area / 2.0)
      or (area > 0.0 and land_ends_at_date_line(view, outline))
    return if has_land { marks } else { Marks {} }
  }

  // With no edge in view, the map is all land or all sea, and at sea the rings cancel out.
  cuts = cuts_in_view(view, outline.shore)
  if cuts.is_empty() and area < sliver_area { return Marks {} }

  // An edge with no land beside it wasn't a cut after all, but a spit that's too thin to fill.
  if area == 0.0 { marks.coasts = cuts }
  marks
}

fn area_of(land: [List<Point>]) -> F64 { land.map(ring => clip.signed_area(ring)).sum().abs() }

// Returns true if the map has a stretch of the date line with land on just one side. An odd number
// of edges run along such a stretch, since each one parts land from water.
fn land_ends_at_date_line(view: View, outline: Outline) -> Bool {
  var ends = List<Position>()
  for ring in [outline.shore] + outline.holes {
    for i in 1..ring.size {
      if is_along_date_line(ring[i - 1], ring[i]) { ends.extend(ring[i - 1..i + 1]) }
    }
  }

  ends.sort_by(end => end.lat)
  for stretch in ends.chunks(2) {
    [south, north] = stretch else panic("each edge has two ends")
    meridian = [south, Position { lon: south.lon, lat: north.lat }]
    if south.lat < north.lat and stroke.comes_inside(view, trail_of(view, meridian)) { return true }
  }

  false
}

// Returns the lines that the file's cuts would make, for those that come inside the map.
fn cuts_in_view(view: View, ring: Ring) -> List<Run> {
  claim all_inside(view.frame, result)
  claim every run in result { is_coast_of(view, ring, run) }

  if is_band(ring) { return [] }
  polar = polar_latitude(ring)
  var runs = List<Run>()
  for i in 1..ring.size {
    if not is_file_cut(ring[i - 1], ring[i], polar) { continue }
    trail = trail_of(view, [ring[i - 1], ring[i]])
    if stroke.comes_inside(view, trail) { runs.extend(stroke.of_trail(view, trail).runs) }
  }

  runs
}

fn draw_ring(view: View, ring: Ring, is_hole: Bool) -> Marks {
  claim fits(view.frame, result) and result.routes.is_empty() and result.coast_lines.is_empty()
  claim every patch in result.land { is_fill_of(view, ring, patch) }
  claim every run in result.coasts { is_coast_of(view, ring, run) }
  claim result.is_cut == not is_whole_ring(view, ring, is_hole)
  claim if result.is_blank() or has_hidden_coast(view, ring) { result.is_cut }

  filled = fill_of(view, ring, is_hole)
  spec is_fill_cut = filled.is_cut
  var marks = Marks { land: filled.rings, is_cut: filled.is_cut }
  coasts = coasts_of(ring)
  for i, coast in coasts {
    invariant marks.is_cut
      == (is_fill_cut or any j in 0..i { not is_whole_line(view, coasts[j], coast_course(ring)) })
    invariant marks.is_cut or marks.coasts.size == i
    invariant marks.is_cut or every j in 0..i {
      every corner in coasts[j] { not is_hidden(view, corner) }
    }

    ink = stroke.of_trail(view, trail_of(view, coast, coast_course(ring)))
    marks.coasts.extend(ink.runs)
    if ink.is_cut { marks.is_cut = true }
  }

  if marks.is_blank() { marks.is_cut = true }
  marks
}

fn is_band(ring: Ring) -> Bool { parallels.band_of(ring) is not none }

fn coast_course(ring: Ring) -> Course {
  // The claims against streaks go by this.
  claim (result == :great_circle) == not parallels.goes_round_box(ring)

  if is_band(ring) { :grid_line } else { :great_circle }
}

fn aim_of(ring: Ring) -> F64 { parallels.band_of(ring)?.area() else fill.smaller_side }

// A ring's way across the chart, with its coasts and its cuts alike.
fn border_of(view: View, ring: Ring) -> Trail {
  band = parallels.band_of(ring) else return trail_of(view, ring)
  trace.follow(view, band.border(), :grid_line)
}

fn fill_of(view: View, ring: Ring, is_hole: Bool) -> fill.Patch {
  fill.inside(view, border_of(view, ring), aim_of(ring), is_hole)
}

// Returns the stretches of a ring that are real coast. Map files cut their land open along the date
// line, and close Antarctica along the pole, and those edges would show as lines across the land.
fn coasts_of(ring: Ring) -> List<List<Position>> {
  claim every coast in result { coast.size >= 2 }
  claim is_band(ring) or result.size > 0
  claim if is_band(ring) {
    every corner in ring[..4] { corner.lat.abs() == 90.0 or has_corner(result, corner) }
  }

  claim is_band(ring) or every i in 1..ring.size {
    is_file_cut(ring[i - 1], ring[i], polar_latitude(ring))
      or has_edge(result, ring[i - 1], ring[i])
  }

  if parallels.band_of(ring) is some(band) { return band.coasts() }
  polar = polar_latitude(ring)
  var coasts = List<List<Position>>(), start = 0
  for end in 1..ring.size + 1 {
    invariant 0 <= start < end and (end <= ring.size or start == ring.size)
    invariant every i in 1..min(start + 1, ring.size) {
      is_file_cut(ring[i - 1], ring[i], polar) or has_edge(coasts, ring[i - 1], ring[i])
    }

    if end < ring.size and not is_file_cut(ring[end - 1], ring[end], polar) { continue }
    if end - start >= 2 { coasts.push(ring[start..end]) }
    start = end
  }

  if coasts.is_empty() { [ring] } else { coasts }
}

spec fn has_corner(lines: [List<Position>], corner: Position) -> Bool {
  any line in lines {
    any position in line { identical(position, corner) }
  }
}

spec fn is_edge_at(line: [Position], i: Int, from: Position, to: Position) -> Bool {
  1 <= i < line.size and identical(line[i - 1], from) and identical(line[i], to)
}

spec fn has_edge(lines: [List<Position>], from: Position, to: Position) -> Bool {
  any line in lines {
    any i in 1..line.size { is_edge_at(line, i, from, to) }
  }
}

// In degrees. Files put their cuts this far short of 180 and of 90 as often as on them.
const hair = 1e-5

// Returns the latitude beyond which the ring's edges run along a pole. A file may close Antarctica
// up to 220 m short of the pole, but then that edge goes right round, from one side of the file to
// the other.
fn polar_latitude(ring: Ring) -> F64 {
  near_pole = 89.998
  lons = ring.filter(corner => corner.lat.abs() > near_pole).map(corner => corner.lon)
  goes_round =
    lons.min() is some(west) and lons.max() is some(east) and east - west >= 360.0 - 2.0 * hair
  if goes_round { near_pole } else { 90.0 - hair }
}

fn is_file_cut(from: Position, to: Position, polar: F64) -> Bool {
  // Away from the poles, both ends have to be within about 1 m of the date line. The claims on
  // coasts go by this function, so these limits are written out, and don't use `hair`.
  claim if result and min(from.lat.abs(), to.lat.abs()) <= polar {
    179.999_989 < from.lon.abs() < 180.000_011 and 179.999_989 < to.lon.abs() < 180.000_011
  }

  is_along_date_line(from, to) or min(from.lat, to.lat) > polar or max(from.lat, to.lat) < -polar
}

fn is_along_date_line(from: Position, to: Position) -> Bool {
  from.lon.abs().is_near(180.0, hair) and to.lon.abs().is_near(180.0, hair)
}
