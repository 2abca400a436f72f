// The part of the world that the map has to show.
import math { pi }
import ./features { Feature, Line, Outline, Ring }
import ./parallels { Band }
import ./sphere { Latitude, Longitude, Position, Vector }

// It runs `width` degrees east from `west`, across the date line if need be.
pub data Region { west: F64, width: F64, south: F64, north: F64 }

pub const world = Region { west: -180.0, width: 360.0, south: -90.0, north: 90.0 }

// How many degrees to show on each side of a map's only point.
const surroundings = 5.0

pub fn Region.middle_lon(self) -> F64 { sphere.wrapped(@west + @width / 2.0) }
pub fn Region.middle_lat(self) -> F64 { (@south + @north) / 2.0 }
pub fn Region.height(self) -> F64 { @north - @south }

// Returns the place at these fractions of the width and the height, from the south-west corner.
pub fn Region.place(self, across: F64, up: F64) -> Vector {
  sphere.direction(@west + across * @width, @south + up * @height())
}

// Reads "west,south,east,north" or "world". An east that's less than west is across the date line.
pub fn parse(text: Str) -> Region? {
  if text == "world" { return world }
  [west_text, south_text, east_text, north_text] = text.split(',').list() else return none
  west = try Longitude.of(try west_text.trim().to_float())
  east = try Longitude.of(try east_text.trim().to_float())
  south = try Latitude.of(try south_text.trim().to_float())
  north = try Latitude.of(try north_text.trim().to_float())
  width = if east < west { east - west + 360.0 } else { east - west }
  if 0.0 < width <= 360.0 and south < north { Region { west, width, south, north } } else { none }
}

// Returns the narrowest region that holds every feature, with its segments bent.
pub fn around(features: [Feature]) -> Region {
  var extent = Extent {}
  for feature in features {
    for shape in feature.shapes {
      match shape {
        :place(position) => extent.add_path([position])
        :route(line) | :coast(line) => extent.add_line(line)
        :outline(outline) => extent.add_outline(outline)
      }
    }
  }

  if extent.south > extent.north { return world }
  (west, width) = narrowest_cover(extent.spans)
  is_point = extent.south == extent.north and (width < 1e-9 or extent.spans.is_empty())
  if not is_point {
    return Region { west, width, south: extent.south, north: extent.north }
  }

  Region {
    west: west - surroundings,
    width: min(width + 2.0 * surroundings, 360.0),
    south: max(extent.south - surroundings, -90.0),
    north: min(extent.north + surroundings, 90.0),
  }
}

// The longitudes that one path visits.
data Span { west: F64, east: F64 }

data Extent { spans: List<Span> = [], south: F64 = 90.0, north: F64 = -90.0 }

fn Extent.add_latitude(edit self, lat: F64) {
  @south = min(@south, lat)
  @north = max(@north, lat)
}

fn Extent.add_parallel(edit self, lat: F64) {
  @add_latitude(lat)
  @spans.push(Span { west: -180.0, east: 180.0 })
}

fn Extent.add_line(edit self, line: Line) {
  if parallels.is_parallel(line) { @add_parallel(line[0].lat) } else { @add_path(line) }
}

fn Extent.add_path(edit self, path: [Position]) {
  corners = sphere.corners(path)
  for i, corner in corners {
    @add_latitude(corner.lat())
    if i > 0 and turning_latitude(corners[i - 1], corner) is some(lat) { @add_latitude(lat) }
  }

  longitudes = unrolled_longitudes(corners)
  if longitudes.min() is some(west) and longitudes.max() is some(east) {
    start = sphere.wrapped(west)
    @spans.push(Span { west: start, east: start + (east - west) })
  }
}

// Returns the latitude where the arc turns from north to south, or back, if it does.
fn turning_latitude(from: Vector, to: Vector) -> F64? {
  axis = from.cross(to)
  climb = axis.cross(from).z
  if climb * axis.cross(to).z >= 0.0 { return none }
  axis.x.hypot(axis.y).atan2(axis.z.abs()).to_degrees().copysign(climb)
}

// Counts on past 180 instead of jumping to -180. A pole has no longitude, so it's left out.
fn unrolled_longitudes(corners: [Vector]) -> List<F64> {
  var longitudes = List<F64>()
  for corner in corners {
    if corner.lat().abs() == 90.0 { continue }
    previous = longitudes.last() else corner.lon()
    longitudes.push(previous + sphere.wrapped(corner.lon() - previous))
  }

  longitudes
}

fn Extent.add_outline(edit self, outline: Outline) {
  if parallels.band_of(outline.shore) is some(band) {
    @add_band(band)
  } else {
    @add_shore(outline.shore)
  }

  for hole in outline.holes {
    if parallels.band_of(hole) is some(band) { @add_band(band) }
  }
}

fn Extent.add_band(edit self, band: Band) {
  @add_parallel(band.south[0].lat)
  @add_parallel(band.north[0].lat)
}

fn Extent.add_shore(edit self, shore: Ring) {
  var coast = Extent {}
  coast.add_path(shore)
  @add_latitude(coast.south)
  @add_latitude(coast.north)
  @spans.extend(coast.spans)

  // There's land at every longitude around a pole that's inside, but not around one on the coast.
  // If the ring halves the globe, both sides are shown.
  corners = sphere.corners(shore)
  for (pole, nearest) in [(-90.0, coast.south), (90.0, coast.north)] {
    share = share_away_from(pole, corners)
    if share.is_near(0.5, 1e-7) or (share > 0.5 and not nearest.is_near(pole, 1e-9)) {
      @add_parallel(pole)
    }
  }
}

// Returns how much of the globe is on the far side of the ring from this pole, by adding up the
// triangles between each edge and the other pole.
fn share_away_from(pole: F64, ring: [Vector]) -> F64 {
  var area = 0.0
  for i in 1..ring.size {
    (a, b) = (ring[i - 1], ring[i])
    depths = (1.0 - pole.sign() * a.z) * (1.0 - pole.sign() * b.z)
    area += 2.0 * (a.x * b.y - a.y * b.x).atan2(depths + a.x * b.x + a.y * b.y)
  }

  area.abs() / (4.0 * pi)
}

// Returns the west edge and the width of what's left when the widest gap is taken out.
fn narrowest_cover(spans: [Span]) -> (F64, F64) {
  farthest = spans.max_by(span => span.east) else return (world.west, world.width)
  var reached = farthest.east - 360.0, west = world.west, widest_gap = 0.0
  for span in spans.sorted_by(each => each.west) {
    // Spans that meet at the date line can miss each other by a rounding error.
    if span.west - reached > widest_gap + 1e-9 {
      widest_gap = span.west - reached
      west = span.west
    }

    reached = max(reached, span.east)
  }

  (west, max(360.0 - widest_gap, 0.0))
}
