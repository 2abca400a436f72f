import random
import ./projection { Keep, Method }
import ./region { Region }
import ./samples {
  any_position, any_region, chosen_view, chosen_view_at, distance_to_ink, feature, land,
  named_or_chosen_view, place, ring, route,
}
import ./view { Framing }

// An equal-area cylinder, whose frame is just these meridians and parallels.
const tropics = "-40,-20,40,20"

fn fate_on(edges: Str, shapes: [Shape]) -> Fate { draw(chosen_view_at(edges), shapes).fate() }

fn box(size: Int) -> Ring {
  ring([(-size, -size), (size, -size), (size, size), (-size, size)])
}

test "a place is whole or out of view, and one on the frame is in" {
  expect fate_on(tropics, [place(0, 0)]) == :whole
  expect fate_on(tropics, [place(40, 20)]) == :whole
  expect fate_on(tropics, [place(41, 0)]) == :out_of_view
  expect fate_on("world", [place(180, -90)]) == :whole
}

test "a route is judged by its curve, and not by its ends" {
  expect fate_on(tropics, [route([(-30, 0), (30, 10)])]) == :whole
  expect fate_on(tropics, [route([(-50, 0), (50, 0)])]) == :clipped
  expect fate_on(tropics, [route([(-35, 19), (35, 19)])]) == :clipped
  expect fate_on(tropics, [route([(-60, 19), (60, 19)])]) == :out_of_view
}

test "land that covers the whole map is clipped, and a lake that does is out of view" {
  expect fate_on(tropics, [:outline(Outline { shore: box(10), holes: [box(5)] })]) == :whole
  expect fate_on(tropics, [:outline(Outline { shore: box(60) })]) == :clipped
  expect fate_on(tropics, [:outline(Outline { shore: box(70), holes: [box(60)] })]) == :out_of_view
}

test "a lake outside its shore is filled as land" {
  map = chosen_view_at(tropics)
  lake = ring([(20, -5), (30, -5), (25, 5)])
  marks = draw(map, [:outline(Outline { shore: box(10), holes: [lake] })])
  expect map.locate(sphere.direction(25.0, 0.0)) is some(dot)
    and samples.winding(marks.land, dot) != 0
}

test "an edge along 0 or 360 is a coast" {
  map = chosen_view_at(tropics)
  east = each(0, 360)
  marks = draw(map, [land([(east - 10, 0), (east, 0), (east, 10), (east - 10, 10)])])
  expect map.locate(sphere.direction(0.0, 5.0)) is some(dot)
    and distance_to_ink(marks.coasts, dot) <= 5.0
}

test "land that curls around the frame is out of view" {
  horseshoe =
    land([(-60, 30), (-60, -40), (60, -40), (60, 30), (50, 30), (50, -30), (-50, -30), (-50, 30)])
  expect fate_on(tropics, [horseshoe]) == :out_of_view
}

test "a feature with one part in view and one out is clipped" {
  expect fate_on(tropics, [place(0, 0), place(90, 0)]) == :clipped
}

test "a feature with many parts has the marks of them all" {
  parts = [
    place(0, 0),
    route([(170, 0), (-170, 9)]),
    :outline(Outline { shore: box(10), holes: [box(5)] }),
  ]
  marks = draw(chosen_view_at("world"), [0, 1, 2, 0, 1, 2].map(i => parts[i]))
  expect [marks.places.size, marks.routes.size, marks.land.size, marks.coasts.size] == [2, 4, 4, 4]
}

test "a shape that the map's edge cuts in two is clipped" {
  island = land([(175, -20), (-175, -20), (-175, -10), (175, -10)])
  expect fate_on("world", [island]) == :clipped
  expect fate_on("160,-30,-160,0", [island]) == :whole
}

test "no coast is drawn where a file has cut its land along the date line" {
  west_half = land([(170, 0), (180, 0), (180, 10), (170, 10)])
  map = chosen_view_at("160,-5,-160,15")
  marks = draw(map, [west_half])
  expect marks.fate() == :whole and marks.coasts.size == 2
  expect map.locate(sphere.direction(180.0, 5.0)) is some(cut)
    and samples.distance_to_ink(marks.coasts, cut) > F64(10 * mm)
}

fn outline_at(degrees: [(F64, F64)]) -> Shape {
  :outline(Outline { shore: samples.ring_at(degrees) })
}

test "a coast beside the date line is inked, on either side, unless it's within 1 m" {
  gap = each(0.0, 0.000_009, 0.000_011, 0.0001, 0.001, 0.01, 0.1, 1.0)
  side = each(-1.0, 1.0)
  near = each(-180.0, 180.0) + side * gap
  far = near + side * 0.09
  island = outline_at([(far, -16.9), (near, -16.9), (near, -16.8), (far, -16.8)])
  map = chosen_view(region.around([feature([island])]), :area, :roomy)
  marks = draw(map, [island])
  expect marks.fate() == :whole
  expect map.locate(sphere.direction(near, -16.85)) is some(dot)
    and (distance_to_ink(marks.coasts, dot) <= 5.0) == (gap > 0.000_01)
}

test "an outline beside the South Pole has all of its edges" {
  map = chosen_view_at("-180,-90,180,-89.996")
  station = outline_at([(0.0, -89.999), (80.0, -89.9985), (90.0, -89.997), (0.0, -89.997)])
  marks = draw(map, [station])
  expect marks.fate() == :whole
  for point in samples.points_along(station) {
    expect map.locate(point) is some(dot) and distance_to_ink(marks.coasts, dot) <= 5.0
  }
}

test "no coast is drawn where a file closes Antarctica, even if that's short of the pole" {
  pole = each(-90.0, -89.9989)
  shore = [-180.0, -90.0, 0.0, 90.0, 180.0].map(lon => (lon, -70.0))
  closure = [180.0, 90.0, 0.0, -90.0, -180.0].map(lon => (lon, pole))
  antarctica = outline_at(shore + closure)
  marks = draw(chosen_view_at(each("world", "-180,-90,180,-60")), [antarctica])
  expect marks.fate() == :whole and marks.coasts.size == 1
  expect draw(chosen_view_at("-180,-90,180,-89.99"), [antarctica]).coasts.is_empty()
}

test "land shows in a corner of the frame, though its only edge there is the file's cut" {
  map = chosen_view_at("-174.9,60,-150,70")
  marks = draw(map, [land([(150, 30), (180, 30), (180, 80), (150, 80)])])
  expect marks.fate() == :clipped and marks.coasts.is_empty()
  expect samples.winding(marks.land, Point { x: map.frame.low.x + mm, y: map.frame.low.y + mm })
    == 1
}

test "a spit along the date line is in view, though it's too thin to fill" {
  map = chosen_view_at("175,-5,-175,5")
  marks = draw(map, [land([(180, 20), (180, 0), (180, 20), (170, 30), (170, 20)])])
  expect marks.fate() == :clipped
  expect map.locate(sphere.direction(180.0, 2.0)) is some(dot)
    and distance_to_ink(marks.coasts, dot) <= 5.0
}

// A box on the date line, which ends there if `west` or `east` is 180 or -180.
fn across_date_line(west: F64, east: F64, south: F64, north: F64) -> Ring {
  samples.ring_at([(west, south), (east, south), (east, north), (west, north)])
}

test "however a file cuts a lake at the date line, a map that lies in it shows nothing" (
  seed: u32,
  method: Method,
) {
  var rng = random.new(seed)
  size = [0.001, 0.1, 1.0, 8.0][rng.below(4)]
  south = 30.0 * rng.float() - 20.0
  here = Region { west: 180.0 - size * rng.float(), width: size, south, north: south + size }
  map = named_or_chosen_view(here, method)

  cut = [180.0, 179.999_995][rng.below(2)]
  is_reversed = rng.below(2) == 0
  shores = [(120.0, -120.0), (120.0, cut), (-cut, -120.0)].map(
    ((west, east)) => across_date_line(west, east, -60.0, 61.0)
  )
  lakes = [(150.0, -150.0), (150.0, cut), (-cut, -150.0)].map(((west, east)) => {
    lake = across_date_line(west, east, -40.0, 45.0)
    if is_reversed { lake.reversed() } else { lake }
  })

  world = across_date_line(-180.0, 180.0, -90.0, 90.0)
  halves = [
    Outline { shore: shores[1], holes: [lakes[1]] },
    Outline { shore: shores[2], holes: [lakes[2]] },
  ]
  ways: List<List<Outline>> = [
    [Outline { shore: shores[0], holes: [lakes[0]] }],
    [Outline { shore: shores[0], holes: [lakes[1], lakes[2]] }],
    [Outline { shore: world, holes: [lakes[2], lakes[1]] }],
    halves,
  ]
  for outlines in ways {
    expect draw(map, outlines.map(outline => Shape.outline(outline))).is_blank()
  }
}

// All that's north of a parallel, cut open along the date line and closed along the pole.
fn cap(lat: F64) -> Ring {
  shore = [-180.0, -90.0, 0.0, 90.0, 180.0].map(lon => (lon, lat))
  samples.ring_at(shore + [(180.0, 90.0), (-180.0, 90.0)])
}

test "nor does a map in a lake that the shore's own cut runs through" {
  (edges, lake) = each(
    ("178,58,-178,62", across_date_line(150.0, -150.0, 40.0, 70.0)),
    ("175,75,-175,78", cap(50.0)),
    ("-180,85,180,90", cap(50.0)),
  )
  map = named_or_chosen_view(samples.region_at(edges), each(Method.all))
  expect draw(map, [:outline(Outline { shore: cap(10.0), holes: [lake] })]).is_blank()
}

test "land shows in a corner of the frame, though a lake that ends at the date line has the rest" {
  map = chosen_view_at("-174.9,60,-150,70")
  shore = across_date_line(150.0, -100.0, 20.0, 85.0)
  lake = across_date_line(-180.0, -120.0, 30.0, 80.0)
  marks = draw(map, [:outline(Outline { shore, holes: [lake] })])
  expect marks.fate() == :clipped and marks.coasts.is_empty()
  expect samples.winding(marks.land, Point { x: map.frame.low.x + mm, y: map.frame.low.y + mm })
    == 1
}

test "land that covers the map is drawn, though a lake with no area runs down the date line" {
  map = chosen_view_at("175,-5,-175,5")
  shore = across_date_line(150.0, -150.0, -40.0, 40.0)
  lake = ring([(180, 30), (180, -20), (180, 30), (170, 35), (170, 30)])
  marks = draw(map, [:outline(Outline { shore, holes: [lake] })])
  expect marks.fate() == :clipped and marks.coasts.is_empty()
  expect map.locate(sphere.direction(178.0, 0.0)) is some(dot)
    and samples.winding(marks.land, dot) == 1
}

test "an outline that's only a line along the date line is drawn" {
  map = chosen_view_at(each("175,-5,-175,5", "140,-30,-140,30"))
  marks = draw(map, [land([(180, -20), (180, 0), (each(180, -180), 20)])])
  expect map.locate(sphere.direction(180.0, 2.0)) is some(dot)
    and distance_to_ink(marks.coasts, dot) <= 5.0
}

test "land whose cut only touches the frame or the horizon is out of view" {
  beyond = land([(-180, -7), (-170, -7), (-170, 33), (-180, 33)])
  map = chosen_view_at(each("100,-5,180,5", "0,-90,180,90"), each(Keep.all))
  expect draw(map, [beyond]).fate() == :out_of_view
}

test "a triangle's fate agrees with which of its points are in view" (seed: u32, method: Method) {
  var rng = random.new(seed)
  map = named_or_chosen_view(any_region(edit rng), method, :roomy)
  shore =
    features.ring_through(List.filled_by(3, _ => any_position(edit rng, map.region))) else return
  [a, b, c, _] = sphere.corners(shore) else return  // Two corners are opposite.
  if a.cross(b).dot(c).abs() < 1e-9 { return }      // It has no inside.
  fate = draw(map, [:outline(Outline { shore })]).fate()
  for _ in 0..100 {
    inner = samples.along(a, samples.along(b, c, rng.float()), rng.float())
    expect fate != if map.locate(inner) is none { :whole } else { :out_of_view }
  }
}

test "any shape's fate agrees with which of its points are in view" (
  seed: u32,
  method: Method,
  framing: Framing,
) {
  var rng = random.new(seed)
  map = named_or_chosen_view(samples.any_neighborhood(edit rng), method, framing)
  for _ in 0..5 {
    shape = samples.any_shape(edit rng, map.region)
    fate = draw(map, [shape]).fate()
    for point in samples.points_along(shape).filter(each => not samples.is_torn(map, each)) {
      match map.locate(point) {
        none => expect fate != :whole
        some(dot) => expect fate != :out_of_view
          or samples.is_on_frame(map, dot)
          or samples.is_on_horizon(map, point)
      }
    }
  }
}

// Returns about the farthest longitude that's in view, to the west for -1 or the east for 1.
fn farthest_lon(map: View, side: F64) -> F64 {
  middle = map.region.middle_lon()
  var reach = 0.0
  for step in -20..=120 {
    lat = map.region.south + map.region.height() * F64(step) / 100.0
    for halvings in 0..20 {
      farther = reach + 45.0 * 0.5.powi(halvings)
      if map.locate(sphere.direction(middle + side * farther, lat)) is not none { reach = farther }
    }
  }

  middle + side * reach
}

// Draws land that lies to one side of a meridian, with its other edges far away.
fn draw_beyond(map: View, lon: F64, side: F64) -> Marks {
  far = sphere.wrapped(lon + side * 60.0)
  draw(map, [outline_at([(lon, -85.0), (lon, 85.0), (far, 85.0), (far, -85.0)])])
}

test "land that barely enters the frame shows as much at the date line as anywhere else" (
  seed: u32,
  keep: Keep,
  is_west: Bool,
) {
  var rng = random.new(seed)
  side = if is_west { -1.0 } else { 1.0 }
  south = 80.0 * rng.float() - 50.0
  north = south + 1.0 + 19.0 * rng.float()
  here = Region { west: 0.0, width: 1.0 + 40.0 * rng.float(), south, north }
  map = chosen_view(here, keep)
  coast_lon = farthest_lon(map, side) - side * here.width * 0.1.pow(1.0 + 2.0 * rng.float())
  with_coast = draw_beyond(map, coast_lon, side)

  // This is the same map and the same land, turned until that coast is on the date line.
  with_cut = draw_beyond(chosen_view(Region { ..here, west: 180.0 - coast_lon }, keep), 180.0, side)
  expect with_coast.fate() == :clipped and with_cut.fate() == :clipped
  [area, expected] = [with_cut, with_coast].map(
    marks => marks.land.map(each => clip.signed_area(each)).sum()
  ) else panic("two")
  expect area.is_near(expected, F64(map.frame.height()))  // Its edge may be rounded by a dot.
}

// Its corners are at even bearings from the middle, each so many degrees away.
fn star(middle: Vector, reaches: [F64], is_reversed: Bool) -> Ring {
  var corners = List.filled_by(reaches.size, i => {
    tip = samples.walk(middle, 360.0 * F64(i) / F64(reaches.size), reaches[i])
    Position { lon: tip.lon(), lat: tip.lat() }
  })

  if is_reversed { corners.reverse() }
  features.ring_through(corners) else panic("a star has three corners")
}

test "any island that a file hasn't cut has ink all along its coast" (seed: u32, keep: Keep) {
  var rng = random.new(seed)
  size = [0.001, 0.002, 0.003, 0.1, 10.0][rng.below(5)]
  lat = [90.0, -90.0, 160.0 * rng.float() - 80.0][rng.below(3)]
  middle = samples.walk(sphere.direction(0.0, lat), 360.0 * rng.float(), 2.0 * size * rng.float())
  reaches = List.filled_by(rng.between(3, 12), _ => size * (0.2 + 0.8 * rng.float()))
  island = Shape.outline(Outline { shore: star(middle, reaches, rng.below(2) == 0) })
  map = chosen_view(region.around([feature([island])]), keep, :roomy)
  coasts = draw(map, [island]).coasts
  for point in samples.points_along(island) {
    expect map.locate(point) is some(dot) and distance_to_ink(coasts, dot) <= 5.0
  }
}

// Looks in each triangle between the middle and an edge.
fn star_has(middle: Vector, shore: Ring, point: Vector) -> Bool {
  corners = sphere.corners(shore)
  for i in 1..corners.size {
    [a, b, c] = [middle, corners[i], corners[i - 1]].map(corner => corner.plus(point, -1.0))
      else panic("three")
    sides = [a.cross(b), b.cross(c), c.cross(a)].map(axis => axis.dot(point))
    if sides.all(side => side >= 0.0) or sides.all(side => side <= 0.0) {
      return middle.dot(point) > 0.0
    }
  }

  false
}

// A streak in the land would show here as sea that's filled, or land that isn't.
test "any jagged island with a lake is filled just where it is" (
  seed: u32,
  method: Method,
  framing: Framing,
) {
  var rng = random.new(seed)
  map = named_or_chosen_view(samples.any_neighborhood(edit rng), method, framing)
  middle = any_position(edit rng, map.region).vector()
  size = map.region.height().clamp(0.001, 80.0)
  reaches = List.filled_by(rng.between(4, 12), _ => size * (0.2 + 0.8 * rng.float()))
  shore = star(middle, reaches, rng.below(2) == 0)
  lake = star(middle, reaches.map(reach => 0.4 * reach), rng.below(2) == 0)
  marks = draw(map, [:outline(Outline { shore, holes: [lake] })])
  expect samples.longest_step(marks.coasts) <= 502.0

  // The coasts won't do for this, since they leave out an edge that's by a pole.
  shores = [shore, lake].flat_map(each => stroke.draw(map, sphere.corners(each)).runs)
  edges = shores + fill.globe(map).rings.map(rim => rim + [rim[0]])
  for i in 0..200 {
    point = if i % 2 == 0 {
      any_position(edit rng, map.region).vector()
    } else {
      samples.walk(middle, 360.0 * rng.float(), size * rng.float())
    }

    dot = map.locate(point) else continue
    if distance_to_ink(edges, dot) <= 5.0 { continue }
    is_land = star_has(middle, shore, point) and not star_has(middle, lake, point)
    expect samples.winding(marks.land, dot) == if is_land { 1 } else { 0 }
  }
}
