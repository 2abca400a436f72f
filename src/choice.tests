import random
import ./samples { any_neighborhood, any_region, region_at }
import ./sphere { direction }

table Example         | edges: Str         | family: Family {
  world               | "world"            | :cylindrical
  indonesia           | "95,-11,141,6"     | :cylindrical
  pacific             | "100,-60,-60,65"   | :cylindrical
  united_states       | "-125,24,-66,49"   | :conic
  russia              | "27,41,-169,78"    | :conic
  southern_australia  | "113,-39,154,-25"  | :conic
  africa              | "-18,-35,52,37"    | :azimuthal
  chile               | "-76,-56,-66,-17"  | :azimuthal
  eurasia_to_the_pole | "-10,20,150,90"    | :azimuthal
  antarctica          | "-180,-90,180,-60" | :azimuthal
  northern_hemisphere | "-180,0,180,90"    | :azimuthal
  eastern_hemisphere  | "-20,-90,160,90"   | :azimuthal
}

test "well-known regions get the family that an atlas would use" {
  example = each(Example.all)
  expect choose(region_at(example.edges), each(Keep.all)).method.family == example.family
}

expect setting_of(region_at("world")) == :vast
expect setting_of(region_at("-180,-30,180,30")) == :tropical_band

test "the chosen projection shows all of the region, and keeps what was asked" (
  seed: u32,
  keep: Keep,
) {
  var rng = random.new(seed)
  asked = any_region(edit rng)
  map = choose(asked, keep)
  (low, high) = map.limits()
  for across in 0..=4 {
    for up in 0..=4 {
      place = asked.place(F64(across) / 4.0, F64(up) / 4.0)
      if place.lat().abs() > 85.0 { continue }
      expect low - 1e-6 <= map.chart(place).lat <= high
      stretch = map.stretch_at(place)
      kept = if keep == :area { stretch.long * stretch.short } else { stretch.long / stretch.short }
      expect kept.is_near(1.0, 1e-6)
    }
  }
}

fn refusal_of(asked: Region, method: Method) -> Misfit? {
  _ = named(asked, method) catch e { return e.misfit }
  none
}

test "a cone may touch the equator, but not cross it or reach 85 degrees" {
  cone = each(Method.albers, Method.lambert_conic)
  edges = ["0,0,9,84.9", "-180,-84.9,180,0", "0,-0.01,9,40", "0,60,9,85", "0,-85,9,-60"]
  expect edges.map(each => refusal_of(region_at(each), cone))
    == [none, none, :crosses_equator, :reaches_85, :reaches_85]
}

test "an azimuthal map may reach its horizon, but not go beyond it" {
  plane = each(Method.lambert_azimuthal, Method.stereographic)
  for edges in ["-90,-90,90,90", "-90,-10,90,10", "-91,10,91,19", "-180,0,180,30"] {
    expect refusal_of(region_at(edges), plane) is none
  }

  // The last is a band near the equator, which isn't centered on the pole.
  for edges in ["world", "-90.1,-90,90.1,90", "-90,-1,90,60", "-180,0,180,29"] {
    expect refusal_of(region_at(edges), plane) == :beyond_horizon
  }
}

test "Mercator needs some of the region to be short of 85 degrees" {
  edges = ["0,84.99,9,90", "0,-90,9,-84.99", "0,85,9,90", "0,-86,9,-85"]
  expect edges.map(each => refusal_of(region_at(each), :mercator))
    == [none, none, :all_beyond_85, :all_beyond_85]
}

test "a region that's fitted to a route at 85 degrees reaches it, at any longitude" {
  side = each(-1, 1)
  for lon in -180..180 {
    [below, above] = [80, 88].map(lat => {
      region.around([samples.feature([samples.route([(lon, side * lat), (lon, side * 85)])])])
    }) else panic("two")

    expect refusal_of(below, :albers) == :reaches_85
    expect refusal_of(above, :mercator) == :all_beyond_85
  }
}

fn center_of(asked: Region) -> sphere.Vector {
  is_polar = choose(asked, :area).contact is :plane(lat) and lat.abs() == 90.0
  if is_polar { direction(0.0, 90.0.copysign(asked.middle_lat())) } else { asked.place(0.5, 0.5) }
}

// Goes by README.md's table of the regions that each projection doesn't suit, and looks all over
// the region for a place beyond the horizon.
fn suits(asked: Region, method: Method) -> Bool {
  Region { south, north, .. } = asked
  shares = List.filled_by(21, i => F64(i) / 20.0)
  center = center_of(asked)
  match method {
    :cylindrical_equal_area => true
    :mercator => south < 85.0 and north > -85.0
    :albers | :lambert_conic => south * north >= 0.0 and max(south.abs(), north.abs()) < 85.0
    :lambert_azimuthal | :stereographic =>
      shares.all(across => shares.all(up => center.dot(asked.place(across, up)) > -1e-12))
  }
}

test "a named projection is refused just where it doesn't suit" (seed: u32, method: Method) {
  var rng = random.new(seed)
  for _ in 0..10 {
    asked = any_neighborhood(edit rng)
    expect (refusal_of(asked, method) is none) == suits(asked, method)
  }
}

fn expect_centered_and_true(asked: Region, map: Projection) {
  expect map.meridian == asked.middle_lon()
  if map.contact is :plane(lat) {
    expect direction(map.meridian, lat).angle_to(center_of(asked)) < 1e-9
    return
  }

  latitudes = match map.contact {
    :cone(low, high) => [low, high]
    :cylinder(parallel) | :plane(parallel) => [parallel, -parallel]
  }

  (low, high) = map.limits()
  expect latitudes.any(lat => {
    stretch = map.stretch_at(direction(map.meridian, lat))
    max(asked.south - 0.1, low) <= lat <= min(asked.north + 0.1, high)
      and stretch.long.is_near(1.0, 1e-6)
      and stretch.short.is_near(1.0, 1e-6)
  })
}

test "a named projection is centered on the region, and true in it" (seed: u32, method: Method) {
  var rng = random.new(seed)
  asked = any_neighborhood(edit rng)
  map = named(asked, method) catch _ { return }
  expect map.method == method
  expect_centered_and_true(asked, map)
}

test "so it is right by the equator, Mercator's limit and a pole" {
  (edges, method) = each(
    ("0,0,9,0.01", Method.albers),
    ("0,-0.01,9,0", Method.lambert_conic),
    ("0,84.99,9,90", Method.mercator),
    ("0,-90,9,-89.99", Method.cylindrical_equal_area),
  )
  expect_centered_and_true(region_at(edges), named(region_at(edges), method))
}
