// Finds a file's cuts. Map files cut their land open along the date line, and close Antarctica
// along the pole, and as coasts those edges would show as lines across the land.
part of drawing

data Cut { from: Position, to: Position }

// Returns the stretches of a ring that are real coast, and the cuts between them. A ring that's all
// cuts is only a line, and is its own coast.
fn coasts_and_cuts(ring: Ring) -> (List<List<Position>>, List<Cut>) {
  claim every coast in result.0 { coast.size >= 2 }
  claim result.0.size > 0 and has_all_but_cuts(result.0, ring)
  claim are_edges_of(ring, result.1)

  polar = polar_latitude(ring)
  var coasts = List<List<Position>>(), cuts = List<Cut>(), start = 0
  for end in 1..ring.size + 1 {
    invariant 0 <= start < end and (end <= ring.size or start == ring.size)
    invariant every i in 1..min(start + 1, ring.size) {
      is_file_cut(ring[i - 1], ring[i], polar) or has_edge(coasts, ring[i - 1], ring[i])
    }

    if end < ring.size {
      if not is_file_cut(ring[end - 1], ring[end], polar) { continue }
      cuts.push(Cut { from: ring[end - 1], to: ring[end] })
    }

    if end - start >= 2 { coasts.push(ring[start..end]) }
    start = end
  }

  if coasts.is_empty() { coasts.push(ring) }
  (coasts, cuts)
}

// In degrees. Files put their cuts this far short of 180 and of 90 as often as on them.
const hair = 1e-5

// Returns the latitude beyond which the ring's edges run along a pole. A file may close Antarctica
// up to 220 m short of the pole, but then that edge goes right round, from one side of the file to
// the other.
fn polar_latitude(ring: Ring) -> F64 {
  near_pole = 89.998
  lons = ring.filter(corner => corner.lat.abs() > near_pole).map(corner => corner.lon)
  goes_round =
    lons.min() is some(west) and lons.max() is some(east) and east - west >= 360.0 - 2.0 * hair
  if goes_round { near_pole } else { 90.0 - hair }
}

fn is_file_cut(from: Position, to: Position, polar: F64) -> Bool {
  // Away from the poles, both ends have to be within about 1 m of the date line. The claims on
  // coasts go by this function, so these limits are written out, and don't use `hair`.
  claim if result and min(from.lat.abs(), to.lat.abs()) <= polar {
    179.999_989 < from.lon.abs() < 180.000_011 and 179.999_989 < to.lon.abs() < 180.000_011
  }

  is_along_date_line(from, to) or min(from.lat, to.lat) > polar or max(from.lat, to.lat) < -polar
}

fn is_along_date_line(from: Position, to: Position) -> Bool {
  from.lon.abs().is_near(180.0, hair) and to.lon.abs().is_near(180.0, hair)
}

// Returns both ends of each of the ring's edges that run along the date line.
fn ends_on_date_line(ring: Ring) -> List<Position> {
  var ends = List<Position>()
  for i in 1..ring.size {
    if is_along_date_line(ring[i - 1], ring[i]) { ends.extend(ring[i - 1..i + 1]) }
  }

  ends
}
