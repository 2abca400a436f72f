// The shapes that go right round the world, though only their ends are given. In any other, a step
// from 180 to -180 has no length, since that's how files cross the date line.
import ./features { Line }
import ./sphere { Position, Vector }

// Ask this only of a whole line, and never of a part of a line or a ring.
pub fn is_parallel(line: Line) -> Bool {
  [from, to] = line else return false
  are_a_turn_apart(from, to) and from.lat.abs() < 90.0
}

// This needs no margin, since even a difference such as 359.9 less -0.1 rounds to exactly 360.
fn are_a_turn_apart(from: Position, to: Position) -> Bool {
  from.lat == to.lat and (to.lon - from.lon).abs() == 360.0
}

// Returns a parallel's two ends, and a corner at each degree between them. It looks the same either
// way round, so they always go east.
pub fn once_round(from: Position, to: Position) -> List<Vector> {
  var corners: List<Vector> = [from.vector()]
  for degrees in 1..360 {
    corners.push(sphere.direction(from.lon + F64(degrees), from.lat))
  }

  corners.push(to.vector())
  corners
}
