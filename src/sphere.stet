// Places on the Earth, which is taken to be a sphere.

pub const earth_radius_km = 6371.0

pub type Latitude = F64 where -90.0 <= it <= 90.0

// Some files count from 0 to 360, or run past 180 to cross the date line.
pub type Longitude = F64 where -360.0 <= it <= 360.0

// In degrees.
pub data Position { lon: Longitude, lat: Latitude }

// A direction from the Earth's center. x points to 0°N 0°E, and z to the North Pole.
pub data Vector { x: F64, y: F64, z: F64 }

// Returns the same meridian's longitude, from -180 up to 180.
pub fn wrapped(lon: F64) -> F64 { (lon + 180.0).floor_mod(360.0) - 180.0 }

pub fn direction(lon: F64, lat: F64) -> Vector {
  across = lat.to_radians().cos()
  Vector {
    x: across * lon.to_radians().cos(),
    y: across * lon.to_radians().sin(),
    z: lat.to_radians().sin(),
  }
}

pub fn Position.vector(self) -> Vector { direction(@lon, @lat) }

pub fn Vector.lon(self) -> F64 { @y.atan2(@x).to_degrees() }
pub fn Vector.lat(self) -> F64 { @z.atan2(@x.hypot(@y)).to_degrees() }
pub fn Vector.dot(self, other: Vector) -> F64 { @x * other.x + @y * other.y + @z * other.z }
pub fn Vector.length(self) -> F64 { @dot(self).sqrt() }

pub fn Vector.plus(self, other: Vector, times: F64 = 1.0) -> Vector {
  Vector { x: @x + other.x * times, y: @y + other.y * times, z: @z + other.z * times }
}

pub fn Vector.cross(self, other: Vector) -> Vector {
  Vector {
    x: @y * other.z - @z * other.y,
    y: @z * other.x - @x * other.z,
    z: @x * other.y - @y * other.x,
  }
}

// In degrees.
pub fn Vector.angle_to(self, other: Vector) -> F64 {
  @cross(other).length().atan2(@dot(other)).to_degrees()
}

// Returns the point halfway along the great circle. The two mustn't be opposite.
pub fn Vector.halfway_to(self, other: Vector) -> Vector {
  sum = @plus(other)
  length = sum.length()
  Vector { x: sum.x / length, y: sum.y / length, z: sum.z / length }
}

// Returns the corners of a path. Every great circle joins two opposite points, so between such a
// pair this adds a corner on the equator, halfway between their longitudes, to pick one.
pub fn corners(path: [Position]) -> List<Vector> {
  claim result.size >= path.size
  claim every position in path {
    any vector in result { identical(vector, position.vector()) }
  }

  var vectors = List<Vector>()
  for i, position in path {
    vector = position.vector()
    if i > 0 and vectors[vectors.size - 1].dot(vector) < -1.0 + 1e-14 {
      vectors.push(direction((path[i - 1].lon + position.lon) / 2.0, 0.0))
    }

    vectors.push(vector)
  }

  vectors
}

test "London is 5,570 km from New York, and the way there bends north" {
  london = direction(-0.13, 51.51)
  new_york = direction(-74.01, 40.71)
  expect (london.angle_to(new_york).to_radians() * earth_radius_km).is_near(5570.0, 5.0)
  expect london.halfway_to(new_york).lat().is_near(52.37, 0.01)
}

test "opposite points are joined by way of the equator" {
  path = corners([Position { lon: 20.0, lat: 90.0 }, Position { lon: 20.0, lat: -90.0 }])
  expect path.size == 3 and path[1].angle_to(direction(20.0, 0.0)) < 1e-9
}

expect wrapped(190.0) == -170.0 and wrapped(-190.0) == 170.0 and wrapped(180.0) == -180.0
