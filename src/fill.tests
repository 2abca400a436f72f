import random
import ./projection { Keep, Method }
import ./region
import ./samples {
  any_position, any_region, chosen_view, chosen_view_at, distance_to_ink, named_or_chosen_view,
  ring, winding,
}
import ./sphere { Vector, direction }
import ./view { Framing }

fn patch_of(map: View, corners: [Vector], is_hole: Bool = false) -> Patch {
  inside(map, trace.follow(map, corners, :great_circle), smaller_side, is_hole)
}

fn filled(map: View, degrees: [(Int, Int)]) -> Patch {
  patch_of(map, sphere.corners(ring(degrees)))
}

fn Patch.depth_at(self, map: View, lon: Int, lat: Int) -> Int {
  winding(@rings, map.locate(direction(F64(lon), F64(lat))) else panic("that's out of view"))
}

// In square Earth radii.
fn Patch.area(self, map: View) -> F64 {
  -@rings.map(each => clip.signed_area(each)).sum() / map.dots_per_radius.powi(2)
}

test "an island on the date line becomes two narrow pieces" {
  map = chosen_view_at("world", each(Keep.all))
  island = filled(map, [(175, -20), (-175, -20), (-175, -10), (175, -10)])
  expect island.is_cut and island.rings.size == 2
  for piece in island.rings {
    expect piece.all(point => (point.x - piece[0].x).abs() < map.frame.width() / 50)
  }

  expect [178, -178, 0].map(lon => island.depth_at(map, lon, -15)) == [1, 1, 0]
}

test "an island that only touches the date line is whole" {
  island = filled(chosen_view_at("world"), [(175, -20), (each(180, -180), -20), (180, -10)])
  expect not island.is_cut and island.rings.size == 1
}

test "a continent round the pole is filled down to it, however it's written" {
  map = chosen_view_at(each("world", "-180,-90,180,-40", "-40,-80,100,-20"), each(Keep.all))
  var shore: List<(Int, Int)> = [(-180, -70), (-90, -65), (0, -70), (90, -65)]
  if each(false, true) { shore.extend([(180, -70), (180, -90), (-180, -90)]) }
  if each(false, true) { shore.reverse() }
  continent = filled(map, shore)
  expect [-79, -50].map(lat => continent.depth_at(map, 10, lat)) == [1, 0]
}

test "land around the middle of an azimuthal map is whole, and land behind it isn't drawn" {
  map = chosen_view_at("-180,0,180,90")
  expect not filled(map, [(0, 60), (120, 60), (-120, 60)]).is_cut
  expect filled(map, [(0, -60), (120, -60), (-120, -60)]).rings.is_empty()
}

test "a strip of land can hold both poles" {
  map = chosen_view_at("world")
  strip = filled(map, [
    (10, 0),
    (90, 80),
    (180, 80),
    (-90, 80),
    (-10, 0),
    (-90, -80),
    (180, -80),
    (90, -80),
  ])
  expect [(0, 0), (50, 85), (170, -85), (90, 0)].map(((lon, lat)) => strip.depth_at(map, lon, lat))
    == [1, 1, 1, 0]
}

test "the northern hemisphere is the same half of the globe on every map" {
  map = chosen_view_at(each("world", "-180,0,180,90", "10,10,50,40", "10,10,30,40"), each(Keep.all))
  north = filled(map, [(-180, 0), (-90, 0), (0, 0), (90, 0), (180, 0), (180, 90), (-180, 90)])
  expect north.depth_at(map, 25, 25) == 1
}

test "the globe on an equal-area map has the globe's area" {
  expect globe(chosen_view_at("world")).area(chosen_view_at("world")).is_near(globe_area, 0.002)
  hemisphere = chosen_view_at("-90,-90,90,90")
  expect globe(hemisphere).area(hemisphere).is_near(globe_area / 2.0, 0.002)
}

test "any triangle keeps its area on the equal-area world map" (seed: u32) {
  var rng = random.new(seed)
  map = chosen_view(region.world, :area)
  [a, b, c] =
    List.filled_by(3, _ => any_position(edit rng, region.world).vector()) else panic("three")
  volume = a.cross(b).dot(c).abs()
  if volume < 1e-6 { return }  // The corners are on one great circle, so neither side is smaller.
  excess = 2.0 * volume.atan2(1.0 + a.dot(b) + b.dot(c) + c.dot(a))
  expect patch_of(map, [a, b, c, a]).area(map).is_near(excess, 0.005)
}

test "any triangle on any map is filled just where it is" (
  seed: u32,
  method: Method,
  framing: Framing,
  is_hole: Bool,
) {
  var rng = random.new(seed)
  map = named_or_chosen_view(any_region(edit rng), method, framing)
  [a, b, c] =
    List.filled_by(3, _ => any_position(edit rng, map.region).vector()) else panic("three")
  volume = a.cross(b).dot(c)

  // The corners are on one great circle, so neither side is smaller.
  if volume.abs() < 1e-9 { return }
  patch = patch_of(map, [a, b, c, a], is_hole)
  edges = stroke.draw(map, [a, b, c, a]).runs + globe(map).rings.map(rim => rim + [rim[0]])
  for _ in 0..100 {
    place = any_position(edit rng, map.region).vector()
    point = map.locate(place) else continue
    if distance_to_ink(edges, point) <= 5.0 { continue }
    is_land = [a.cross(b), b.cross(c), c.cross(a)].all(axis => axis.dot(place) * volume > 0.0)
    expect winding(patch.rings, point) == if not is_land { 0 } else if is_hole { -1 } else { 1 }
  }
}

test "any ring that halves the globe has its land on its left, on any map" (
  seed: u32,
  method: Method,
  framing: Framing,
) {
  var rng = random.new(seed)
  map = named_or_chosen_view(any_region(edit rng), method, framing)
  middle = any_position(edit rng, region.world).vector()
  count = rng.between(3, 6)
  start = [0.0, 360.0 * rng.float()][rng.below(2)]
  corners = List.filled_by(count + 1, i => {
    samples.walk(middle, start - 360.0 * F64(i % count) / F64(count), 90.0)
  })

  patch = patch_of(map, corners)
  edges = stroke.draw(map, corners).runs + globe(map).rings.map(rim => rim + [rim[0]])
  for _ in 0..50 {
    place = any_position(edit rng, map.region).vector()
    point = map.locate(place) else continue
    if distance_to_ink(edges, point) <= 5.0 { continue }
    expect winding(patch.rings, point) == if place.dot(middle) > 0.0 { 1 } else { 0 }
  }
}
