// Draws each feature, and decides what became of it.
import ./clip { Point, Rect }
import ./features { Feature, Outline, Ring, Shape }
import ./page { mm }
import ./sphere { Position }
import ./stroke { Run, all_inside }
import ./view { View }
import ./fill

pub table Fate | description: Str {
  whole        | "drawn whole"
  clipped      | "clipped"
  out_of_view  | "out of view"
}

// All that one feature puts on the page.
pub data Marks {
  land: List<List<Point>> = [],
  coasts: List<Run> = [],
  routes: List<Run> = [],
  places: List<Point> = [],
  is_cut: Bool = false,  // Some part is missing, or a shape is in pieces.
}

pub data Drawn { name: Text, marks: Marks }

pub fn Marks.is_blank(self) -> Bool {
  @land.is_empty() and @coasts.is_empty() and @routes.is_empty() and @places.is_empty()
}

pub fn Marks.fate(self) -> Fate {
  claim (result == :out_of_view) == (@land.size + @coasts.size + @routes.size + @places.size == 0)
  claim if result == :whole { not @is_cut }

  if @is_blank() { :out_of_view } else if @is_cut { :clipped } else { :whole }
}

pub spec fn fits(frame: Rect, marks: Marks) -> Bool {
  all_inside(frame, marks.land)
    and all_inside(frame, marks.coasts)
    and all_inside(frame, marks.routes)
    and every point in marks.places { frame.has(point) }
}

pub fn draw_all(view: View, features: [Feature]) -> List<Drawn> {
  claim result.size == features.size
  claim every i in 0..features.size { result[i].name == features[i].name }
  claim every drawn in result { fits(view.frame, drawn.marks) }

  features.map(feature => Drawn { name: feature.name, marks: draw(view, feature.shapes) })
}

pub data Tally { whole: Int, clipped: Int, out_of_view: Int }

pub fn tally(drawn: [Drawn]) -> Tally {
  // Every feature is counted once, under what became of it.
  claim result.whole + result.clipped + result.out_of_view == drawn.size
  claim result.whole == drawn.count(each => each.marks.fate() == :whole)
  claim result.out_of_view == drawn.count(each => each.marks.is_blank())

  var counts = Tally { whole: 0, clipped: 0, out_of_view: 0 }
  for each in drawn {
    match each.marks.fate() {
      :whole => counts.whole += 1
      :clipped => counts.clipped += 1
      :out_of_view => counts.out_of_view += 1
    }
  }

  counts
}

pub fn Tally.summary(self) -> Text {
  total = (@whole + @clipped + @out_of_view).with_noun("feature", "features")
  "{total}: {@whole.with_commas()} drawn whole, {@clipped.with_commas()} clipped, {@out_of_view.with_commas()} out of view"
}

fn draw(view: View, shapes: [Shape]) -> Marks {
  claim fits(view.frame, result)

  var marks = Marks {}
  for shape in shapes {
    part = draw_shape(view, shape)
    if part.is_cut or part.is_blank() { marks.is_cut = true }
    marks.land.extend(part.land)
    marks.coasts.extend(part.coasts)
    marks.routes.extend(part.routes)
    marks.places.extend(part.places)
  }

  marks
}

fn draw_shape(view: View, shape: Shape) -> Marks {
  claim fits(view.frame, result)

  match shape {
    :place(position) => Marks {
      places: if view.locate(position.vector()) is some(point) { [point] } else { [] },
    }
    :route(line) => {
      ink = stroke.draw(view, sphere.corners(line))
      Marks { routes: ink.runs, is_cut: ink.is_cut }
    }
    :coast(line) => {
      ink = stroke.draw(view, sphere.corners(line))
      Marks { coasts: ink.runs, is_cut: ink.is_cut }
    }
    :outline(outline) => draw_outline(view, outline)
  }
}

// In square dots. Rounding leaves slivers along the map's rim that add up to less than this.
const sliver_area = F64(10 * mm * mm)

fn draw_outline(view: View, outline: Outline) -> Marks {
  claim fits(view.frame, result)

  var marks = Marks {}
  marks.add_ring(view, outline.shore, is_hole: false)
  for hole in outline.holes { marks.add_ring(view, hole, is_hole: true) }

  // With no coast in view, the map is all land or all sea, and at sea the rings cancel out.
  area = marks.land.map(ring => clip.signed_area(ring)).sum().abs()
  if marks.coasts.is_empty() and area < sliver_area { Marks {} } else { marks }
}

fn Marks.add_ring(edit self, view: View, ring: Ring, is_hole: Bool) {
  claim if fits(view.frame, old self) { fits(view.frame, self) }

  patch = fill.inside(view, sphere.corners(ring), is_hole)
  @land.extend(patch.rings)
  if patch.is_cut { @is_cut = true }
  for coast in coasts_of(ring) {
    ink = stroke.draw(view, sphere.corners(coast))
    @coasts.extend(ink.runs)
    if ink.is_cut { @is_cut = true }
  }
}

// Returns the stretches of a ring that are real coast. Map files cut their land open along the date
// line, and close Antarctica along the pole, and those edges would show as lines across the land.
fn coasts_of(ring: Ring) -> List<List<Position>> {
  var coasts = List<List<Position>>(), start = 0
  for end in 1..=ring.size {
    if end < ring.size and not is_file_cut(ring[end - 1], ring[end]) { continue }
    if end - start >= 2 { coasts.push(ring[start..end]) }
    start = end
  }

  if coasts.is_empty() { [ring] } else { coasts }
}

// Files put such edges a hair short of 180 and of 90 as often as on them.
fn is_file_cut(from: Position, to: Position) -> Bool {
  [from, to].all(end => end.lon.abs().is_near(180.0, 1e-5))
    or min(from.lat, to.lat) > 89.998
    or max(from.lat, to.lat) < -89.998
}
