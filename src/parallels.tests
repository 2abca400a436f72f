import random
import ./drawing { Marks }
import ./features { Shape }
import ./projection { Keep }
import ./samples { any_position, any_region, distance_to_ink, feature, view_for, view_of }
import ./sphere { Position }
import ./view { Framing, View }
import ./region
import ./clip
import ./page

fn marks_of(map: View, shapes: [Shape]) -> Marks {
  drawing.draw_all(map, [feature(shapes)])[0].marks
}

// Two longitudes that are 360 apart as a file writes them, in either order.
fn any_ends(edit rng: random.Rng) -> (F64, F64) {
  hundredths = [-18_000, -18_000, 0, -36_000, -9000, rng.between(-36_000, 0)][rng.below(6)]
  (west, east) = (F64(hundredths) / 100.0, F64(hundredths + 36_000) / 100.0)
  if rng.below(2) == 0 { (west, east) } else { (east, west) }
}

// It often passes through the middle of the map, or the point opposite that.
fn any_latitude(edit rng: random.Rng, map: View) -> F64 {
  middle = map.region.middle_lat()
  [middle, -middle].get(rng.below(6)) else any_position(edit rng, map.region).lat
}

fn spelled_out(from: F64, to: F64, lat: F64, steps: Int) -> List<Position> {
  List.filled_by(steps, i => Position { lon: from + (to - from) * F64(i) / F64(steps), lat })
    + [Position { lon: to, lat }]
}

fn expect_ink_along(map: View, runs: [List<clip.Point>], lat: F64) {
  for i in 0..120 {
    share = (F64(i) + 0.37) / 120.0
    for lon in [360.0 * share, map.region.west + map.region.width * share] {
      place = sphere.direction(lon, lat)
      dot = map.locate(place) else continue
      if samples.is_torn(map, place) or samples.is_on_frame(map, dot) { continue }
      expect distance_to_ink(runs, dot) <= 5.0
    }
  }
}

test "any parallels are inked wherever they're in view, at any scale" (
  seed: u32,
  keep: Keep,
  framing: Framing,
) {
  var rng = random.new(seed)
  map = view_for(samples.any_neighborhood(edit rng), keep, framing)
  (from, to) = any_ends(edit rng)
  lats = List.filled_by(2, _ => any_latitude(edit rng, map)).filter(lat => lat.abs() < 90.0)
  lines = lats.map(lat => spelled_out(from, to, lat, 1))
  marks = marks_of(map, lines.map(line => Shape.route(line)) + lines.map(line => Shape.coast(line)))
  expect marks.coasts == marks.routes and samples.longest_step(marks.routes) <= 502.0
  for lat in lats { expect_ink_along(map, marks.routes, lat) }
}

test "any parallel is drawn, fitted and counted as if it had very many points" (
  seed: u32,
  keep: Keep,
  framing: Framing,
) {
  var rng = random.new(seed)
  given = view_for(any_region(edit rng), keep, framing)
  (from, to) = any_ends(edit rng)
  lat = given.region.south + given.region.height() * (2.0 * rng.float() - 0.5)
  if lat.abs() >= 90.0 { return }
  brief = Shape.route(spelled_out(from, to, lat, 1))
  full = Shape.route(spelled_out(from, to, lat, 3600))
  fitted = region.around([feature([brief])])
  expected = region.around([feature([full])])
  expect fitted.west == expected.west and fitted.width == expected.width
  expect fitted.south.is_near(expected.south, 1e-4) and fitted.north.is_near(expected.north, 1e-4)
  for map in [given, view_for(fitted, keep, :roomy)] {
    (marks, model) = (marks_of(map, [brief]), marks_of(map, [full]))
    expect marks.fate() == model.fate() and marks.routes.size == model.routes.size
    for run in marks.routes {
      expect run.all(dot => distance_to_ink(model.routes, dot) <= 5.0)
    }
  }
}

test "no other line goes round the world, however like a parallel it is" {
  side = each(-1.0, 1.0)
  degrees: List<(F64, F64)> = each(
    [(-180.0, 10.0), (180.0, 10.000001)],
    [(-180.0, 10.0), (179.999999, 10.0)],
    [(-180.0, 10.0), (180.000001, 10.0)],
    [(180.0, 10.0), (180.0, 10.0)],
    [(-180.0, 90.0), (180.0, 90.0)],
    [(-360.0, 10.0), (360.0, 10.0)],
    [(-180.0, 10.0), (180.0, 10.0), (180.0, 10.0)],
    [(-180.0, 10.0), (180.0, 10.0), (-180.0, 10.0)],
    [(179.0, 10.0), (180.0, 10.0), (-180.0, 10.0)],
  )
  line = degrees.map(((lon, lat)) => Position { lon: side * lon, lat: side * lat })
  marks = marks_of(view_of("world"), [:route(line), :coast(line)])
  for run in marks.routes + marks.coasts {
    expect run.all(dot => (dot.x - run[0].x).abs() <= page.mm)
  }
}
