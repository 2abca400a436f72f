// Short ways to write shapes in tests.
import random
import ./choice
import ./clip { Point, Rect }
import ./features { Feature, Outline, Ring, Shape }
import ./page { Paper, Spot, spot_at }
import ./projection { Keep, Method }
import ./region { Region }
import ./sheet { Request, Sheet }
import ./sphere { Position, Vector }
import ./trace
import ./view { Framing, View }

pub fn path(degrees: [(Int, Int)]) -> List<Position> {
  degrees.map(((lon, lat)) => Position { lon: F64(lon), lat: F64(lat) })
}

pub fn ring(degrees: [(Int, Int)]) -> Ring {
  features.ring_through(path(degrees)) else panic("a sample ring has three corners")
}

pub fn ring_at(degrees: [(F64, F64)]) -> Ring {
  features.ring_through(degrees.map(((lon, lat)) => Position { lon, lat }))
    else panic("a sample ring has three corners")
}

pub fn place(lon: Int, lat: Int) -> Shape { :place(path([(lon, lat)])[0]) }
pub fn route(degrees: [(Int, Int)]) -> Shape { :route(path(degrees)) }
pub fn land(degrees: [(Int, Int)]) -> Shape { :outline(Outline { shore: ring(degrees) }) }
pub fn feature(shapes: [Shape]) -> Feature { Feature { shapes } }

// Any region with whole degrees for its edges.
pub fn any_region(edit rng: random.Rng) -> Region {
  south = rng.between(-90, 89)
  reach = [3, 30, 180, 360][rng.below(4)]
  Region {
    west: F64(rng.between(-180, 180)),
    width: F64(rng.between(1, reach)),
    south: F64(south),
    north: F64(min(south + rng.between(1, reach), 90)),
  }
}

pub fn region_at(edges: Str) -> Region { region.parse(edges) else panic("that's a region") }

// These two use the projection that the program would choose.
pub fn chosen_view(shown: Region, keep: Keep, framing: Framing = :exact) -> View {
  View(choice.choose(shown, keep), shown, framing, :a4)
}

pub fn chosen_view_at(edges: Str, keep: Keep = :area) -> View {
  chosen_view(region_at(edges), keep)
}

// These two use the named method if it suits the region, and otherwise the program's own choice. So
// a random method gives maps of both sorts.
pub fn named_or_chosen_view(shown: Region, method: Method, framing: Framing = :exact) -> View {
  flattening = choice.named(shown, method) catch _ { choice.choose(shown, method.keeps) }
  View(flattening, shown, framing, :a4)
}

pub fn named_or_chosen_sheet(
  method: Method,
  given: [Feature],
  shown: Region? = none,
  paper: Paper = :a4,
) -> Sheet {
  request = Request { keep: method.keeps, region: shown, paper }
  sheet.compose(given, Request { ..request, method }) catch _ { sheet.compose(given, request) }
}

// A place in or near the region. Half of them have whole degrees or lie on the region's edge, to
// hit the poles, the seam and the horizon exactly.
pub fn any_position(edit rng: random.Rng, near: Region) -> Position {
  var lon = near.west + near.width * (2.0 * rng.float() - 0.5)
  var lat = near.south + near.height() * (2.0 * rng.float() - 0.5)
  match rng.below(8) {
    0 => {
      lon = F64(rng.between(-4, 4) * 45)
      lat = F64(rng.between(-2, 2) * 45)
    }
    1 => { lon = near.middle_lon() + F64(rng.between(-2, 2) * 90) }
    2 => {
      lon = near.west
      lat = near.north
    }
    3 => {
      lon = lon.round()
      lat = lat.round()
    }
    else => {}
  }

  Position { lon: sphere.wrapped(lon), lat: lat.clamp(-90.0, 90.0) }
}

// From the whole globe down to a few centimeters, and often at a pole, at 85° or on the date line.
pub fn any_neighborhood(edit rng: random.Rng) -> Region {
  if rng.below(2) == 0 { return any_region(edit rng) }
  size = 0.1.powi(rng.between(0, 7))
  west = [180.0 - size / 2.0, 180.0, 360.0 * rng.float() - 180.0][rng.below(3)]
  south = [-90.0, 90.0 - size, 85.0 - size / 2.0, 0.0, 178.0 * rng.float() - 89.0][rng.below(5)]
  Region { west, width: [size, 3.0 * size, 360.0][rng.below(3)], south, north: south + size }
}

pub fn any_shape(edit rng: random.Rng, near: Region) -> Shape {
  corners = List.filled_by(rng.between(1, 4), _ => {
    if rng.below(4) == 0 { any_position(edit rng, near) } else { inside(edit rng, near) }
  })

  shape_through(edit rng, corners)
}

pub fn any_round_shape(edit rng: random.Rng) -> Shape {
  corners =
    List.filled_by(rng.between(1, 3), _ => (45 * rng.between(-4, 4), 45 * rng.between(-1, 2)))
  shape_through(edit rng, path(corners))
}

fn shape_through(edit rng: random.Rng, corners: List<Position>) -> Shape {
  if corners.size == 1 { return :place(corners[0]) }
  if features.ring_through(corners) is some(shore) and rng.below(2) == 0 {
    return :outline(Outline { shore })
  }

  :route(corners)
}

fn inside(edit rng: random.Rng, near: Region) -> Position {
  Position {
    lon: sphere.wrapped(near.west + near.width * rng.float()),
    lat: min(near.south + near.height() * rng.float(), 90.0),
  }
}

// Returns the point at this fraction of the great circle, by a formula that the program doesn't
// use.
pub fn along(from: Vector, to: Vector, fraction: F64) -> Vector {
  arc = from.angle_to(to).to_radians()
  if arc < 1e-12 { return from }
  Vector { x: 0.0, y: 0.0, z: 0.0 }
    .plus(from, ((1.0 - fraction) * arc).sin() / arc.sin())
    .plus(to, (fraction * arc).sin() / arc.sin())
}

// A shape's corners, and points all along the great circles or the parallel between them.
pub fn points_along(shape: Shape) -> List<Vector> {
  if shape is :route([from, to]) | :coast([from, to])
      and from.lat == to.lat
      and (to.lon - from.lon).abs() == 360.0 {
    return List.filled_by(73, i => sphere.direction(from.lon + 5.0 * F64(i), from.lat))
  }

  corners = match shape {
    :place(position) => sphere.corners([position])
    :route(line) | :coast(line) => sphere.corners(line)
    :outline(outline) => sphere.corners(outline.shore)
  }

  var points: List<Vector> = [corners[0]]
  for i in 1..corners.size {
    for part in 1..20 {
      points.push(along(corners[i - 1], corners[i], F64(part) / 20.0))
    }

    points.push(corners[i])
  }

  points
}

// Returns where a great circle leads. Both angles are in degrees, and a bearing of 90 is east.
pub fn walk(from: Vector, bearing: F64, arc: F64) -> Vector {
  east = sphere.direction(from.lon() + 90.0, 0.0)
  away = arc.to_radians().sin()
  Vector { x: 0.0, y: 0.0, z: 0.0 }
    .plus(from, arc.to_radians().cos())
    .plus(east, away * bearing.to_radians().sin())
    .plus(from.cross(east), away * bearing.to_radians().cos())
}

// Returns how far right and down the page a walk from `place` goes, in dots for each meter.
pub fn pace(map: View, place: Vector, bearing: F64) -> Spot {
  lon = map.projection.chart(place).lon
  [from, to] = [-0.5, 0.5].map(meters => {
    end = walk(place, bearing, (meters / 6_371_000.0).to_degrees())
    map.spot(map.projection.chart(end).beside(lon))
  }) else panic("two")

  Spot { x: to.x - from.x, y: to.y - from.y }
}

// How many times the rings wind counterclockwise around a point, as the page is looked at.
pub fn winding(rings: [List<Point>], point: Point) -> Int {
  var turns = 0
  for each in rings {
    for i, a in each {
      b = each[(i + 1) % each.size]
      side = (b.x - a.x) * (point.y - a.y) - (point.x - a.x) * (b.y - a.y)
      if a.y <= point.y < b.y and side > 0 { turns -= 1 }
      if b.y <= point.y < a.y and side < 0 { turns += 1 }
    }
  }

  turns
}

// In dots.
pub fn distance_to_ink(runs: [List<Point>], point: Point) -> F64 {
  var nearest = F64.infinity()
  for run in runs {
    for i, to in run {
      from = run[max(i - 1, 0)]
      (dx, dy) = (F64(to.x - from.x), F64(to.y - from.y))
      (px, py) = (F64(point.x - from.x), F64(point.y - from.y))
      share = if from == to {
        0.0
      } else {
        ((px * dx + py * dy) / (dx * dx + dy * dy)).clamp(0.0, 1.0)
      }

      nearest = min(nearest, (px - share * dx).hypot(py - share * dy))
    }
  }

  nearest
}

// A point on the seam or a torn pole has several places on the page, and `locate` picks any one.
pub fn is_torn(map: View, place: Vector) -> Bool {
  chart = map.projection.chart(place)
  (map.projection.has_seam() and chart.lon.abs() > 180.0 - 1e-8)
    or trace.is_at_torn_pole(map, chart, chart)
}

// Such a point may be inside only by rounding.
pub fn is_on_frame(map: View, point: Point) -> Bool {
  min(point.x - map.frame.low.x, map.frame.high.x - point.x) <= 2
    or min(point.y - map.frame.low.y, map.frame.high.y - point.y) <= 2
}

// A line may only touch the horizon there, and then it isn't drawn.
pub fn is_on_horizon(map: View, place: Vector) -> Bool {
  map.projection.chart(place).lat.is_near(map.projection.limits().0, 1e-8)
}

pub fn overlap(a: Rect, b: Rect) -> Bool {
  a.low.x <= b.high.x and b.low.x <= a.high.x and a.low.y <= b.high.y and b.low.y <= a.high.y
}

// In dots.
pub fn longest_step(runs: [List<Point>]) -> F64 {
  var longest = 0.0
  for run in runs {
    for i in 1..run.size {
      longest = max(longest, spot_at(run[i - 1]).distance_to(spot_at(run[i])))
    }
  }

  longest
}
