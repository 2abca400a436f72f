// Decides what shows of an outline that has no coast in view. Its fill can't be trusted by itself,
// since rings that ought to cancel out can leave a little land behind.
part of drawing

// A spit is land that's too thin to fill, so its cuts are drawn as coasts after all.
type Showing = land | spit(coasts: List<Run>) | nothing

// With no coast in view, only a file's cut can part land from water.
type Scene =
  | no_edge  // There's no cut and no lake, so the map is all land or all sea.
  | shore_cut(ink: List<Run>)  // There's no lake, but a cut in the shore is in view.
  | lake_edge  // There's a lake, and a stretch of the date line with land on just one side.
  | lake  // There's a lake, and any cuts have the same on both sides.

// How much of the map is filled as land, once the lakes are taken out.
type LandLeft = zero | sliver | lesser_part | greater_part

table what_shows(scene: Scene, land_left: LandLeft) -> Showing {
  :no_edge        | :zero or :sliver => :nothing
  :no_edge        | _                => :land
  :shore_cut(ink) | :zero            => :spit(ink)
  :shore_cut(_)   | _                => :land
  :lake_edge      | :zero            => :nothing
  :lake_edge      | _                => :land
  :lake           | :greater_part    => :land
  :lake           | _                => :nothing
}

// In square dots: how much of the map is inside the shore, and how much of that isn't lake.
data Areas { in_shore: F64, land: F64 }

fn area_of(land: [List<Point>]) -> F64 { land.map(ring => clip.signed_area(ring)).sum().abs() }

// Rounding leaves slivers along the map's rim that add up to less than this.
const sliver_area = F64(10 * mm * mm)

// A lake with no edge in view covers either nearly all that's inside the shore, or nearly none, and
// half is safely between those. "Nearly all" may leave more than a sliver, since a lake's halves
// can each stop 1 m short of the date line, and on a large scale the strip between them is filled.
fn Areas.land_left(self) -> LandLeft {
  if @land == 0.0 { return :zero }
  if @land < sliver_area { return :sliver }
  if @land < @in_shore / 2.0 { :lesser_part } else { :greater_part }
}

fn scene_of(
  view: View,
  outline: Outline,
  areas: Areas,
  shore_cuts: [Cut],
  lake_cuts: [Cut],
) -> Scene {
  has_lake = areas.in_shore - areas.land >= sliver_area
    or lake_cuts.any(cut => not ink_of_cuts(view, [cut]).is_empty())
  if has_lake {
    return if land_ends_at_date_line(view, outline) { :lake_edge } else { :lake }
  }

  ink = ink_of_cuts(view, shore_cuts)
  if ink.is_empty() { :no_edge } else { :shore_cut(ink) }
}

// Returns the lines that these cuts would make, for those that come inside the map.
fn ink_of_cuts(view: View, cuts: [Cut]) -> List<Run> {
  claim all_inside(view.frame, result)
  claim every run in result {
    any cut in cuts { is_ink_of(view, [cut.from, cut.to], :great_circle, run) }
  }

  var runs = List<Run>()
  for cut in cuts {
    trail = trail_of(view, [cut.from, cut.to])
    if stroke.comes_inside(view, trail) { runs.extend(stroke.of_trail(view, trail).runs) }
  }

  runs
}

// Returns true if the map has a stretch of the date line with land on just one side. An odd number
// of edges run along such a stretch, since each one parts land from water.
fn land_ends_at_date_line(view: View, outline: Outline) -> Bool {
  var ends = ends_on_date_line(outline.shore)
  for hole in outline.holes { ends.append(ends_on_date_line(hole)) }
  ends.sort_by(end => end.lat)
  for stretch in ends.chunks(2) {
    [south, north] = stretch else panic("each edge has two ends")
    meridian = [south, Position { lon: south.lon, lat: north.lat }]
    if south.lat < north.lat and stroke.comes_inside(view, trail_of(view, meridian)) { return true }
  }

  false
}
