// The meridians and parallels that are in view, at a round spacing.
import ./page { mm }
import ./sphere { direction }
import ./stroke { Run }
import ./view { View }

// Angles here are whole seconds of arc.
const minute = 60
const degree = 3600

const round_steps: List<Int> = [
  1,
  2,
  5,
  10,
  15,
  30,
  minute,
  2 * minute,
  5 * minute,
  10 * minute,
  15 * minute,
  30 * minute,
  degree,
  2 * degree,
  5 * degree,
  10 * degree,
  15 * degree,
]

const widest_step = 30 * degree

pub type Kind = meridian | parallel

pub data GridLine { kind: Kind, seconds: Int, runs: List<Run> }

// The lines go from west to east, and from south to north.
pub data Grid { meridians: List<GridLine>, parallels: List<GridLine>, lon_step: Int, lat_step: Int }

pub fn to_degrees(seconds: Int) -> F64 { F64(seconds) / F64(degree) }

pub fn draw(view: View) -> Grid {
  dots_per_degree = view.dots_per_radius * 1.0.to_radians()
  lat = middle_in_view(view)
  lon_step =
    step_for(dots_per_degree * spacing_latitude(view).to_radians().cos(), view.frame.width())
  lat_step = step_for(dots_per_degree, view.frame.height())

  lon = view.region.middle_lon()
  west = steps_below(lon - 180.0, lon_step) + 1
  last_parallel = 90 * degree / lat_step - 1
  Grid {
    meridians: lines_in_view(
      view,
      :meridian,
      lon_step,
      lon,
      west,
      west + 360 * degree / lon_step - 1,
    ),
    parallels: lines_in_view(view, :parallel, lat_step, lat, -last_parallel, last_parallel),
    lon_step,
    lat_step,
  }
}

// Returns the region's middle latitude, leaving out what's beyond Mercator's limit.
fn middle_in_view(view: View) -> F64 {
  if view.projection.method != :mercator { return view.region.middle_lat() }
  (low, high) = view.projection.limits()
  (max(view.region.south, low) + min(view.region.north, high)) / 2.0
}

// Returns a latitude where meridians are about as far apart on the globe as they are on the map. A
// cylinder's don't close in toward the pole, so in high latitudes only its true parallel will do.
fn spacing_latitude(view: View) -> F64 {
  middle = view.region.middle_lat()
  if view.projection.contact is :cylinder(parallel) and middle.abs() > 45.0 {
    parallel
  } else {
    middle
  }
}

// Lines are about 2 to 4 cm apart, or closer if that would leave a narrow frame with too few.
fn step_for(dots_per_degree: F64, frame_side: Int) -> Int {
  least = F64(min(18 * mm, frame_side / 4))
  round_steps.first_where(step => to_degrees(step) * dots_per_degree >= least) else widest_step
}

fn steps_below(degrees: F64, step: Int) -> Int {
  page.nearest((degrees * F64(degree) / F64(step)).floor())
}

// Works outward from the middle of the map, in each direction, until a line misses the frame.
// `first` and `last` count steps.
fn lines_in_view(
  view: View,
  kind: Kind,
  step: Int,
  middle: F64,
  first: Int,
  last: Int,
) -> List<GridLine> {
  split = (steps_below(middle, step) + 1).clamp(first, last + 1)
  var lines = List<GridLine>()
  for i in reverse first..split { lines.push(line_at(view, kind, i * step) else break) }
  lines.reverse()
  for i in split..=last { lines.push(line_at(view, kind, i * step) else break) }
  lines
}

fn line_at(view: View, kind: Kind, seconds: Int) -> GridLine? {
  runs = match kind {
    :meridian => meridian_runs(view, to_degrees(seconds))
    :parallel => parallel_runs(view, to_degrees(seconds))
  }

  if runs.is_empty() { none } else { GridLine { kind, seconds, runs } }
}

fn meridian_runs(view: View, lon: F64) -> List<Run> {
  // A meridian on the seam is at both edges of the map.
  is_on_seam = view.projection.has_seam()
    and sphere.wrapped(lon - view.projection.meridian).abs() > 180.0 - 1e-8
  sides: List<F64> = if is_on_seam { [lon - 1e-7, lon + 1e-7] } else { [lon] }
  sides.flat_map(
    side => stroke.draw(view, [-90.0, 0.0, 90.0].map(lat => direction(side, lat))).runs
  )
}

fn parallel_runs(view: View, lat: F64) -> List<Run> {
  start = view.projection.meridian - 180.0
  stroke.draw(view, List.filled_by(361, i => direction(start + F64(i), lat)), :grid_line).runs
}

// As in "30°N", "122°25′W" or "180°".
pub fn GridLine.name(self) -> Text { angle_name(@kind, @seconds) }

fn angle_name(kind: Kind, seconds: Int) -> Text {
  angle = (seconds + 180 * degree).floor_mod(360 * degree) - 180 * degree
  size = angle.abs()
  var name = "{size / degree}°"
  if size % degree != 0 { name.add("{(size % degree / minute).zero_pad(2)}′") }
  if size % minute != 0 { name.add("{(size % minute).zero_pad(2)}\u{2033}") }
  if size == 0 or size == 180 * degree { return name }
  name + compass_point(kind, angle > 0)
}

pub table compass_point(kind: Kind, is_positive: Bool) -> Str {
  :meridian | true  => "E"
  :meridian | false => "W"
  :parallel | true  => "N"
  :parallel | false => "S"
}
