// The shapes that go right round the world, though only their ends are given. In any other, a step
// from 180 to -180 has no length, since that's how files cross the date line.
import math { tau }
import ./features { Line, Ring }
import ./sphere { Position, Vector }

// Ask this only of a whole line, and never of a part of a line or a ring.
pub fn is_parallel(line: Line) -> Bool {
  [from, to] = line else return false
  are_a_turn_apart(from, to) and from.lat.abs() < 90.0
}

// This needs no margin, since even a difference such as 359.9 less -0.1 rounds to exactly 360.
fn are_a_turn_apart(from: Position, to: Position) -> Bool {
  from.lat == to.lat and (to.lon - from.lon).abs() == 360.0
}

// Returns a parallel's two ends, and a corner at each degree between them. It looks the same either
// way round, so they always go east.
pub fn once_round(from: Position, to: Position) -> List<Vector> {
  var corners: List<Vector> = [from.vector()]
  for degrees in 1..360 {
    corners.push(sphere.direction(from.lon + F64(degrees), from.lat))
  }

  corners.push(to.vector())
  corners
}

// Everything between two latitudes. These are its box's two edges that go round the world.
pub data Band { south: Line, north: Line }

// Returns none unless the ring's four corners go in order round a box that's 360° wide.
pub fn band_of(ring: Ring) -> Band? {
  claim (result is not none) == goes_round_box(ring)
  claim if result is some(band) {
    band.south[0].lat < band.north[0].lat and every corner in ring {
      corner.lat == band.south[0].lat or corner.lat == band.north[0].lat
    }
  }

  [a, b, c, d, _] = ring else return none
  if is_box(a, b, c, d) { return band_between([a, b], [d, c]) }
  if is_box(a, d, c, b) { return band_between([a, d], [b, c]) }
  none
}

// Returns true if there are four edges, which by turns go right round and along a meridian.
pub spec fn goes_round_box(ring: Ring) -> Bool {
  [a, b, c, d, _] = ring else return false
  (goes_round(a, b) and is_side(b, c) and goes_round(d, c) and is_side(a, d))
    or (is_side(a, b) and goes_round(b, c) and is_side(d, c) and goes_round(a, d))
}

spec fn goes_round(from: Position, to: Position) -> Bool {
  from.lat == to.lat and (to.lon - from.lon == 360.0 or to.lon - from.lon == -360.0)
}

spec fn is_side(from: Position, to: Position) -> Bool { from.lon == to.lon and from.lat != to.lat }

fn is_box(a: Position, b: Position, c: Position, d: Position) -> Bool {
  are_a_turn_apart(a, b) and b.lon == c.lon and c.lat == d.lat and d.lon == a.lon and d.lat != a.lat
}

fn band_between(one: Line, other: Line) -> Band {
  if one[0].lat < other[0].lat {
    Band { south: one, north: other }
  } else {
    Band { south: other, north: one }
  }
}

// There's none at a pole.
pub fn Band.coasts(self) -> List<List<Position>> {
  var coasts = List<List<Position>>()
  if is_parallel(@south) { coasts.push(@south) }
  if is_parallel(@north) { coasts.push(@north) }
  coasts
}

// On a sphere of radius 1.
pub fn Band.area(self) -> F64 {
  tau * (@north[0].lat.to_radians().sin() - @south[0].lat.to_radians().sin())
}

// Returns the corners of a closed path that has the band on its left. It goes north and comes back
// through the very same points, since 180 and -180 could round to either side of a map's middle.
pub fn Band.border(self) -> List<Vector> {
  (south, north) = (@south[0], @north[0])
  between = sphere.direction(south.lon, (south.lat + north.lat) / 2.0)
  once_round(south, south)
    + [between]
    + once_round(north, north).reversed()
    + [between, south.vector()]
}
