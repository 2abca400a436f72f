import random
import ./drawing { Marks }
import ./features { Outline, Ring, Shape }
import ./projection { Keep, Method }
import ./samples {
  any_position, any_region, chosen_view_at, distance_to_ink, feature, named_or_chosen_view, ring_at,
}
import ./sphere { Position }
import ./view { Framing, View }
import ./region
import ./clip
import ./page
import ./fill

fn marks_of(map: View, shapes: [Shape]) -> Marks {
  drawing.draw_all(map, [feature(shapes)])[0].marks
}

// Two longitudes that are 360 apart as a file writes them, in either order.
fn any_ends(edit rng: random.Rng) -> (F64, F64) {
  hundredths = [-18_000, -18_000, 0, -36_000, -9000, rng.between(-36_000, 0)][rng.below(6)]
  (west, east) = (F64(hundredths) / 100.0, F64(hundredths + 36_000) / 100.0)
  if rng.below(2) == 0 { (west, east) } else { (east, west) }
}

// It often passes through the middle of the map, or the point opposite that.
fn any_latitude(edit rng: random.Rng, map: View) -> F64 {
  middle = map.region.middle_lat()
  [middle, -middle].get(rng.below(6)) else any_position(edit rng, map.region).lat
}

fn spelled_out(from: F64, to: F64, lat: F64, steps: Int) -> List<Position> {
  List.filled_by(steps, i => Position { lon: from + (to - from) * F64(i) / F64(steps), lat })
    + [Position { lon: to, lat }]
}

fn expect_ink_along(map: View, runs: [List<clip.Point>], lat: F64) {
  for i in 0..120 {
    share = (F64(i) + 0.37) / 120.0
    for lon in [360.0 * share, map.region.west + map.region.width * share] {
      place = sphere.direction(lon, lat)
      dot = map.locate(place) else continue
      if samples.is_torn(map, place) or samples.is_on_frame(map, dot) { continue }
      expect distance_to_ink(runs, dot) <= 5.0
    }
  }
}

test "any parallels are inked wherever they're in view, at any scale" (
  seed: u32,
  method: Method,
  framing: Framing,
) {
  var rng = random.new(seed)
  map = named_or_chosen_view(samples.any_neighborhood(edit rng), method, framing)
  (from, to) = any_ends(edit rng)
  lats = List.filled_by(2, _ => any_latitude(edit rng, map)).filter(lat => lat.abs() < 90.0)
  lines = lats.map(lat => spelled_out(from, to, lat, 1))
  marks = marks_of(map, lines.map(line => Shape.route(line)) + lines.map(line => Shape.coast(line)))
  expect marks.coast_lines == marks.routes and samples.longest_step(marks.routes) <= 502.0
  for lat in lats { expect_ink_along(map, marks.routes, lat) }
}

test "any parallel is drawn, fitted and counted as if it had very many points" (
  seed: u32,
  method: Method,
  framing: Framing,
) {
  var rng = random.new(seed)
  given = named_or_chosen_view(any_region(edit rng), method, framing)
  (from, to) = any_ends(edit rng)
  lat = given.region.south + given.region.height() * (2.0 * rng.float() - 0.5)
  if lat.abs() >= 90.0 { return }
  brief = Shape.route(spelled_out(from, to, lat, 1))
  full = Shape.route(spelled_out(from, to, lat, 3600))
  fitted = region.around([feature([brief])])
  expected = region.around([feature([full])])
  expect fitted.west == expected.west and fitted.width == expected.width
  expect fitted.south.is_near(expected.south, 1e-4) and fitted.north.is_near(expected.north, 1e-4)
  for map in [given, named_or_chosen_view(fitted, method, :roomy)] {
    (marks, model) = (marks_of(map, [brief]), marks_of(map, [full]))
    expect marks.fate() == model.fate() and marks.routes.size == model.routes.size
    for run in marks.routes {
      expect run.all(dot => distance_to_ink(model.routes, dot) <= 5.0)
    }
  }
}

test "no other line goes round the world, however like a parallel it is" {
  side = each(-1.0, 1.0)
  degrees: List<(F64, F64)> = each(
    [(-180.0, 10.0), (180.0, 10.000001)],
    [(-180.0, 10.0), (179.999999, 10.0)],
    [(-180.0, 10.0), (180.000001, 10.0)],
    [(180.0, 10.0), (180.0, 10.0)],
    [(-180.0, 90.0), (180.0, 90.0)],
    [(-360.0, 10.0), (360.0, 10.0)],
    [(-180.0, 10.0), (180.0, 10.0), (180.0, 10.0)],
    [(-180.0, 10.0), (180.0, 10.0), (-180.0, 10.0)],
    [(179.0, 10.0), (180.0, 10.0), (-180.0, 10.0)],
  )
  line = degrees.map(((lon, lat)) => Position { lon: side * lon, lat: side * lat })
  marks = marks_of(chosen_view_at("world"), [:route(line), :coast(line)])
  for run in marks.routes + marks.coast_lines {
    expect run.all(dot => (dot.x - run[0].x).abs() <= page.mm)
  }
}

// It starts from any corner, and runs either way.
fn any_box(edit rng: random.Rng, ends: (F64, F64), south: F64, north: F64) -> Ring {
  var corners = [(ends.0, south), (ends.1, south), (ends.1, north), (ends.0, north)]
  if rng.below(2) == 0 { corners.reverse() }
  start = rng.below(4)
  ring_at(corners[start..] + corners[..start])
}

fn any_latitudes(edit rng: random.Rng, map: View) -> (F64, F64)? {
  (one, other) = (any_latitude(edit rng, map), any_latitude(edit rng, map))
  south = if rng.below(4) == 0 { -90.0 } else { min(one, other) }
  north = if rng.below(4) == 0 { 90.0 } else { max(one, other) }
  if south < north { (south, north) } else { none }
}

// Also checks that the count agrees with what's in view.
fn expect_land(edit rng: random.Rng, map: View, marks: Marks, is_land: fn(Position) -> Bool) {
  edges = marks.coasts + fill.globe(map).rings.map(rim => rim + [rim[0]])
  for i in 0..100 {
    place = any_position(edit rng, if i % 4 == 0 { region.world } else { map.region })
    dot = map.locate(place.vector()) else {
      expect marks.fate() != :whole or not is_land(place)
      continue
    }

    if distance_to_ink(edges, dot) <= 5.0 { continue }
    expect samples.winding(marks.land, dot) == if is_land(place) { 1 } else { 0 }
    expect (marks.fate() == :out_of_view) == (marks.coasts.is_empty() and not is_land(place))
  }
}

test "any band, as a shore or a lake, lies just between its parallels, which are its coasts" (
  seed: u32,
  method: Method,
  framing: Framing,
  is_lake: Bool,
) {
  var rng = random.new(seed)
  map = named_or_chosen_view(samples.any_neighborhood(edit rng), method, framing)
  (south, north) = any_latitudes(edit rng, map) else return
  ends = any_ends(edit rng)
  box = any_box(edit rng, ends, south, north)
  world = any_box(edit rng, (-180.0, 180.0), -90.0, 90.0)
  outline = if is_lake { Outline { shore: world, holes: [box] } } else { Outline { shore: box } }
  marks = marks_of(map, [:outline(outline)])
  expect_land(edit rng, map, marks, place => (south <= place.lat <= north) != is_lake)

  lats = [south, north].filter(lat => lat.abs() < 90.0)
  for lat in lats { expect_ink_along(map, marks.coasts, lat) }
  lines =
    marks_of(map, lats.map(lat => Shape.coast(spelled_out(ends.0, ends.1, lat, 1)))).coast_lines
  for run in marks.coasts { expect run.all(dot => distance_to_ink(lines, dot) <= 5.0) }
}

// An azimuthal map's middle has no longitude on the chart, and nor has the point opposite.
test "a band is filled though its side or its corner is at the map's middle, seam or horizon" {
  var rng = random.new(0)
  edges = each("-20,10,20,50", "-90,-90,90,90", "-180,0,180,90", "-180,-90,180,-20", "-60,20,60,50")
  map = chosen_view_at(edges, each(Keep.all))
  west = each(-180.0, -90.0, 0.0)
  lats = [-90.0, -30.0, 0.0, 30.0, 90.0]
  for i, north in lats {
    for south in lats[..i] {
      shore = any_box(edit rng, (west, west + 360.0), south, north)
      marks = marks_of(map, [:outline(Outline { shore })])
      expect_land(edit rng, map, marks, place => south <= place.lat <= north)
    }
  }
}

test "any lake in a band stays water" (seed: u32, method: Method, framing: Framing) {
  var rng = random.new(seed)
  map = named_or_chosen_view(any_region(edit rng), method, framing)
  (south, north) = any_latitudes(edit rng, map) else return
  middle = sphere.direction(map.region.middle_lon(), (south + north) / 2.0)
  [a, b, c] = [250.0, 130.0, 10.0].map(
    bearing => samples.walk(middle, bearing, 0.4 * (north - south))
  ) else panic("three")
  lake = ring_at([a, b, c].map(corner => (corner.lon(), corner.lat())))
  ends = any_ends(edit rng)
  shore = any_box(edit rng, ends, south, north)
  expect_land(edit rng, map, marks_of(map, [:outline(Outline { shore, holes: [lake] })]), place => {
    is_wet = [a.cross(b), b.cross(c), c.cross(a)].all(axis => axis.dot(place.vector()) > 0.0)
    south <= place.lat <= north and not is_wet
  })
}

test "a fitted map shows all of any band, and so does the world" (seed: u32, method: Method) {
  var rng = random.new(seed)
  near = named_or_chosen_view(samples.any_neighborhood(edit rng), method)
  (south, north) = any_latitudes(edit rng, near) else return
  band = Shape.outline(Outline { shore: any_box(edit rng, (-180.0, 180.0), south, north) })
  expect marks_of(chosen_view_at("world"), [band]).fate() == :whole

  fitted = region.around([feature([band])])
  expect fitted == region.Region { west: -180.0, width: 360.0, south, north }
  map = named_or_chosen_view(fitted, method, :roomy)
  is_off_mercator = map.projection.method == :mercator and max(-south, north) > 85.0
  expect marks_of(map, [band]).fate() == if is_off_mercator { :clipped } else { :whole }
}

test "a band is counted as other outlines are" {
  var rng = random.new(0)
  tropics = Shape.outline(Outline { shore: any_box(edit rng, (0.0, 360.0), -23.5, 23.5) })
  fates = ["0,-30,360,30", "world", "-20,-35,55,38", "-10,35,40,70", "-180,0,180,90"].map(
    edges => marks_of(chosen_view_at(edges), [tropics]).fate()
  )
  expect fates == [:whole, :clipped, :clipped, :out_of_view, :clipped]
}

test "no other ring goes round the world, however like a band it is" {
  degrees: List<(F64, F64)> = each(
    [(-180.0, -20.0), (180.0, 20.0), (180.0, -20.0), (-180.0, 20.0)],
    [(-180.0, -20.0), (180.0, -20.0), (-180.0, 20.0), (180.0, 20.0)],
    [(-180.0, -20.0), (180.0, -20.0), (180.0, 20.0), (-180.0, 20.001)],
    [(-180.0, -20.0), (179.999, -20.0), (179.999, 20.0), (-180.0, 20.0)],
    [(-180.0, -20.0), (180.0, -20.0), (181.0, 20.0), (-179.0, 20.0)],
    [(-180.0, -20.0), (180.0, -20.0), (180.0, 20.0), (-180.0, 20.0), (-180.0, 0.0)],
    [(-180.0, 20.0), (180.0, 20.0), (180.0, 20.0), (-180.0, 20.0), (-180.0, 20.0)],
    [(-180.0, -20.0), (180.0, -20.0), (180.0, 20.0), (180.0, -20.0)],
    [(-180.0, -20.0), (180.0, -20.0), (180.0, 20.0)],
  )
  start = each(0..3)
  shore = ring_at(degrees[start..] + degrees[..start])
  marks = marks_of(chosen_view_at("-20,-35,55,38"), [:outline(Outline { shore })])
  expect marks.fate() == :out_of_view
}
