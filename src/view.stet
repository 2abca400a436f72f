// Lays a projected region on the page: which way up the paper is, the scale and the frame.
import ./clip { Point, Rect }
import ./page { KeySide, Page, Paper, Spot, mm }
import ./projection { Chart, Flat, Projection }
import ./region { Region }
import ./sphere { Vector }

// `exact` frames just the region. `roomy` leaves space around it, and fills the page.
pub type Framing = exact | roomy

pub type View {
  pub readonly projection: Projection,
  pub readonly region: Region,
  pub readonly page: Page,
  pub readonly frame: Rect,
  pub readonly key_area: Rect?,
  pub readonly dots_per_radius: F64,
  origin: Spot,
}

// The dots in the Earth's radius at life size.
pub const life_size = sphere.earth_radius_km * 1e6 * F64(mm)

// A smaller region is shown with its surroundings, at 1:2,500. Any closer, and the grid's lines,
// which are whole seconds apart, could all miss the frame.
const largest_scale = life_size / 2500.0

// A thinner frame would have no room for a grid.
const thinnest_frame = F64(40 * mm)

pub fn View.new(
  projection: Projection,
  region: Region,
  framing: Framing,
  paper: Paper,
  has_key: Bool = false,
) -> View {
  claim identical(result.projection, projection)

  world = world_bounds(projection)
  wanted = with_margin(region_bounds(projection, region), framing).within(world)
  sheet = turned_to_suit(paper, wanted)
  full_size = Fit { room: sheet.room(), scale: wanted.scale_in(sheet.room()) }
  shown = framed(wanted, framing, full_size, world)

  // What's shown is settled by now, so a key can only make it smaller.
  Fit { room, scale, key_side } = if has_key {
    beside_key(shown, sheet, full_size)
  } else {
    full_size
  }

  origin = Spot {
    x: (F64(room.low.x + room.high.x) - (shown.low.x + shown.high.x) * scale) / 2.0,
    y: (F64(room.low.y + room.high.y) + (shown.low.y + shown.high.y) * scale) / 2.0,
  }

  frame = Rect {
    low: placed(Flat { x: shown.low.x, y: shown.high.y }, origin, scale).rounded(),
    high: placed(Flat { x: shown.high.x, y: shown.low.y }, origin, scale).rounded(),
  }

  key_area = key_side.map(side => sheet.key_area(frame, side))
  View { projection, region, page: sheet, frame, key_area, dots_per_radius: scale, origin }
}

// The part of the page that the map is centered in, and its dots to the Earth's radius.
data Fit { room: Rect, scale: F64, key_side: KeySide? = none }

fn with_margin(bounds: Bounds, framing: Framing) -> Bounds {
  match framing {
    :exact => bounds
    :roomy => bounds.at_least(1.1 * bounds.width(), 1.1 * bounds.height())
  }
}

fn turned_to_suit(paper: Paper, wanted: Bounds) -> Page {
  is_tall = wanted.scale_in(paper.portrait().room()) > wanted.scale_in(paper.landscape().room())
  if is_tall { paper.portrait() } else { paper.landscape() }
}

// Returns all that the frame holds: what's wanted, and enough around it to reach the least size.
fn framed(wanted: Bounds, framing: Framing, fit: Fit, world: Bounds) -> Bounds {
  Fit { room, scale, .. } = fit
  grown = match framing {
    :exact => wanted.at_least(thinnest_frame / scale, thinnest_frame / scale).slid_into(world)
    :roomy => wanted.at_least(F64(room.width()) / scale, F64(room.height()) / scale)
  }

  grown.within(world)
}

// Puts the key on the side that leaves the map larger.
fn beside_key(shown: Bounds, sheet: Page, full_size: Fit) -> Fit {
  below = with_key_on(:below, shown, sheet, full_size)
  right = with_key_on(:right, shown, sheet, full_size)

  // A rounding error mustn't decide this, since only a tall frame has room for a key beside it.
  if right.scale > 1.001 * below.scale { right } else { below }
}

fn with_key_on(side: KeySide, shown: Bounds, sheet: Page, full_size: Fit) -> Fit {
  room = sheet.room_beside_key(side)
  Fit { room, scale: min(full_size.scale, shown.scale_in(room)), key_side: side }
}

fn placed(flat: Flat, origin: Spot, scale: F64) -> Spot {
  Spot { x: origin.x + flat.x * scale, y: origin.y - flat.y * scale }
}

// A point beyond the projection's limits, such as the horizon, is put on that limit.
pub fn View.spot(self, chart: Chart) -> Spot {
  placed(flatten_within_limits(@projection, chart), @origin, @dots_per_radius)
}

// Returns where a place is on the page, or none if it's out of view.
pub fn View.locate(self, place: Vector) -> Point? {
  claim if result is some(point) { @frame.has(point) }

  @locate_on_chart(@projection.chart(place))
}

pub fn View.locate_on_chart(self, chart: Chart) -> Point? {
  claim if result is some(point) { @frame.has(point) }
  claim if @projection.method is :lambert_azimuthal | :stereographic and chart.lat < -1e-8 {
    result is none
  }

  (low, high) = @projection.limits()
  var point = @spot(chart).rounded()

  // A pole is at every longitude, so it's in view if any part of the edge that it's stretched into
  // is.
  if chart.lat.abs() == 90.0 and not @frame.has(point) {
    point = @spot(Chart { lon: 0.0, lat: chart.lat }).rounded()
  }

  if low - 1e-9 <= chart.lat <= high + 1e-9 and @frame.has(point) { point } else { none }
}

fn flatten_within_limits(projection: Projection, chart: Chart) -> Flat {
  (low, high) = projection.limits()
  projection.flatten(Chart { lon: chart.lon, lat: chart.lat.clamp(low, high) })
}

data Bounds { low: Flat, high: Flat }

fn Bounds.width(self) -> F64 { @high.x - @low.x }
fn Bounds.height(self) -> F64 { @high.y - @low.y }

fn Bounds.scale_in(self, room: Rect) -> F64 {
  min(min(F64(room.width()) / @width(), F64(room.height()) / @height()), largest_scale)
}

fn Bounds.at_least(self, width: F64, height: F64) -> Bounds {
  wider = max(width - @width(), 0.0) / 2.0
  taller = max(height - @height(), 0.0) / 2.0
  Bounds {
    low: Flat { x: @low.x - wider, y: @low.y - taller },
    high: Flat { x: @high.x + wider, y: @high.y + taller },
  }
}

// A thin region at the top or the bottom of a cylinder only has room to grow on its other side.
fn Bounds.slid_into(self, limit: Bounds) -> Bounds {
  up = max(limit.low.y - @low.y, 0.0) - max(@high.y - limit.high.y, 0.0)
  Bounds { low: Flat { x: @low.x, y: @low.y + up }, high: Flat { x: @high.x, y: @high.y + up } }
}

fn Bounds.within(self, limit: Bounds) -> Bounds {
  Bounds {
    low: Flat { x: max(@low.x, limit.low.x), y: max(@low.y, limit.low.y) },
    high: Flat { x: min(@high.x, limit.high.x), y: min(@high.y, limit.high.y) },
  }
}

fn world_bounds(projection: Projection) -> Bounds {
  bounds_of_edges(projection, (across, up) => Chart {
    lon: 360.0 * across - 180.0,
    lat: 180.0 * up - 90.0,
  })
}

fn region_bounds(projection: Projection, region: Region) -> Bounds {
  // An edge that's on the seam has to stay at its own side of the map.
  bounds_of_edges(projection, (across, up) => {
    projection.chart(region.place(across, up)).beside((across - 0.5) * region.width)
  })
}

// Walks round a patch of the globe. `chart_at` takes fractions of its width and its height.
fn bounds_of_edges(projection: Projection, chart_at: fn(F64, F64) -> Chart) -> Bounds {
  far = F64.infinity()
  var low = Flat { x: far, y: far }, high = Flat { x: -far, y: -far }
  for step in 0..=3600 {
    along = F64(step) / 3600.0
    for (across, up) in [(along, 0.0), (along, 1.0), (0.0, along), (1.0, along)] {
      flat = flatten_within_limits(projection, chart_at(across, up))
      low = Flat { x: min(low.x, flat.x), y: min(low.y, flat.y) }
      high = Flat { x: max(high.x, flat.x), y: max(high.y, flat.y) }
    }
  }

  Bounds { low, high }
}
