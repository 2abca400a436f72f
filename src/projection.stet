// The six projections. Each works in two stages. First it turns the globe, so that its own axis and
// central meridian are where the poles and Greenwich were. Longitude and latitude on that turned
// globe are the *chart*. Then a formula flattens the chart. So every projection is cut open at
// chart longitude ±180, and an azimuthal one's horizon is at chart latitude 0.
import ./sphere { Vector, direction }

// What the map has to keep true.
pub table Keep | description: Str {
  area         | "true area"
  shape        | "true local shape"
}

pub type Family = cylindrical | conic | azimuthal

pub table Method         | family: Family | keeps: Keep | title: Str {
  cylindrical_equal_area | :cylindrical   | :area       | "Cylindrical equal-area"
  mercator               | :cylindrical   | :shape      | "Mercator"
  albers                 | :conic         | :area       | "Albers equal-area conic"
  lambert_conic          | :conic         | :shape      | "Lambert conformal conic"
  lambert_azimuthal      | :azimuthal     | :area       | "Lambert azimuthal equal-area"
  stereographic          | :azimuthal     | :shape      | "Stereographic azimuthal"
}

// Where the paper meets the globe, and so where the scale is true. A cylinder meets it at its
// parallel both north and south.
pub type Contact = cylinder(parallel: F64) | cone(low: F64, high: F64) | plane(lat: F64)

pub type Projection {
  pub readonly method: Method,
  pub readonly contact: Contact,
  pub readonly meridian: F64,
  axes: [Vector; 3],
  constants: Constants,
}

// A degree of longitude turns the map by `opening` degrees, and `size` sets the true parallels.
data Constants { opening: F64, size: F64 }

// Degrees on the turned globe.
pub data Chart { lon: F64, lat: F64 }

// A point on the flattened map, in Earth radii, with y up.
pub data Flat { x: F64, y: F64 }

// What becomes of a tiny circle of radius 1: an ellipse with these radii. Its long axis is `angle`
// degrees counterclockwise from the x axis.
pub data Stretch { long: F64, short: F64, angle: F64 }

table method_for(contact: Contact, keep: Keep) -> Method {
  :cylinder(_) | :area  => :cylindrical_equal_area
  :cylinder(_) | :shape => :mercator
  :cone(_, _)  | :area  => :albers
  :cone(_, _)  | :shape => :lambert_conic
  :plane(_)    | :area  => :lambert_azimuthal
  :plane(_)    | :shape => :stereographic
}

pub fn Projection.new(keep: Keep, contact: Contact, meridian: F64) -> Projection {
  claim result.method.keeps == keep

  east = direction(meridian + 90.0, 0.0)
  up = if contact is :plane(lat) {
    direction(meridian, lat)
  } else {
    Vector { x: 0.0, y: 0.0, z: 1.0 }
  }

  Projection {
    method: method_for(contact, keep),
    contact,
    meridian,
    axes: [east.cross(up), east, up],
    constants: match contact {
      :cylinder(parallel) => Constants { opening: 0.0, size: parallel.to_radians().cos() }
      :cone(low, high) => cone_constants(keep, low.to_radians(), high.to_radians())
      :plane(_) => Constants { opening: 1.0, size: 2.0 }
    },
  }
}

// The formulas in this file are from Snyder's "Map Projections: A Working Manual".
fn cone_constants(keep: Keep, low: F64, high: F64) -> Constants {
  match keep {
    :area => {
      opening = (low.sin() + high.sin()) / 2.0
      Constants { opening, size: low.cos().powi(2) + 2.0 * opening * low.sin() }
    }
    :shape => {
      opening = if low == high {
        low.sin()
      } else {
        (low.cos() / high.cos()).ln() / (mercator_height(high) - mercator_height(low))
      }

      Constants { opening, size: low.cos() * (opening * mercator_height(low)).exp() / opening }
    }
  }
}

fn mercator_height(lat: F64) -> F64 { lat.tan().asinh() }

pub fn Projection.chart(self, vector: Vector) -> Chart {
  turned = Vector { x: vector.dot(@axes[0]), y: vector.dot(@axes[1]), z: vector.dot(@axes[2]) }
  Chart { lon: turned.lon(), lat: turned.lat() }
}

// Mercator stops at this latitude, north and south.
pub const mercator_limit = 85.0

// The lowest and highest chart latitudes that can be drawn. Mercator's poles are infinitely far
// away, and so is the pole that a conformal cone opens toward.
pub fn Projection.limits(self) -> (F64, F64) {
  match @method {
    :cylindrical_equal_area | :albers => (-90.0, 90.0)
    :mercator => (-mercator_limit, mercator_limit)
    :lambert_conic => if @constants.opening > 0.0 { (-60.0, 90.0) } else { (-90.0, 60.0) }
    :lambert_azimuthal | :stereographic => (0.0, 90.0)
  }
}

// Returns true if chart longitudes -180 and 180 are at different edges of the map.
pub fn Projection.has_seam(self) -> Bool { @method.family != :azimuthal }

pub fn Projection.flatten(self, chart: Chart) -> Flat {
  lon = chart.lon.to_radians()
  lat = chart.lat.to_radians()
  half_from_center = (90.0 - chart.lat).to_radians() / 2.0
  Constants { opening, size } = @constants
  radius = match @method {
    :cylindrical_equal_area => return Flat { x: size * lon, y: lat.sin() / size }
    :mercator => return Flat { x: size * lon, y: size * mercator_height(lat) }
    :albers => (size - 2.0 * opening * lat.sin()).sqrt() / opening
    :lambert_conic => size * (-opening * mercator_height(lat)).exp()
    :lambert_azimuthal => size * half_from_center.sin()
    :stereographic => size * half_from_center.tan()
  }

  Flat { x: radius * (opening * lon).sin(), y: -radius * (opening * lon).cos() }
}

// Measures the stretch by projecting four points around the place, so it shows what the formulas
// really do. The place mustn't be at a pole that the map tears open.
pub fn Projection.stretch_at(self, place: Vector) -> Stretch {
  east = direction(place.lon() + 90.0, 0.0)
  along = @rate_of_travel(place, east)
  up = @rate_of_travel(place, place.cross(east))

  // Any such mapping is the sum of a rotation and a reflection, each with a scale of its own.
  rotation = Flat { x: (along.x + up.y) / 2.0, y: (along.y - up.x) / 2.0 }
  reflection = Flat { x: (along.x - up.y) / 2.0, y: (along.y + up.x) / 2.0 }
  Stretch {
    long: rotation.x.hypot(rotation.y) + reflection.x.hypot(reflection.y),
    short: rotation.x.hypot(rotation.y) - reflection.x.hypot(reflection.y),
    angle: (rotation.y.atan2(rotation.x) + reflection.y.atan2(reflection.x)).to_degrees() / 2.0,
  }
}

// How fast a point moves on the map, as it goes through `place` toward `heading` on the globe.
fn Projection.rate_of_travel(self, place: Vector, heading: Vector) -> Flat {
  step = 1e-6
  lon = @chart(place).lon
  before = @flatten(@chart(place.plus(heading, -step)).beside(lon))
  after = @flatten(@chart(place.plus(heading, step)).beside(lon))
  Flat { x: (after.x - before.x) / (2.0 * step), y: (after.y - before.y) / (2.0 * step) }
}

// Returns the same point, with its longitude within half a turn of `lon`.
pub fn Chart.beside(self, lon: F64) -> Chart {
  Chart { lon: lon + sphere.wrapped(@lon - lon), lat: @lat }
}
