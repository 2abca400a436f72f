import random
import ./projection { Family }
import ./samples { any_region, region_at }

table Example         | edges: Str         | family: Family {
  world               | "world"            | :cylindrical
  indonesia           | "95,-11,141,6"     | :cylindrical
  pacific             | "100,-60,-60,65"   | :cylindrical
  united_states       | "-125,24,-66,49"   | :conic
  russia              | "27,41,-169,78"    | :conic
  southern_australia  | "113,-39,154,-25"  | :conic
  africa              | "-18,-35,52,37"    | :azimuthal
  chile               | "-76,-56,-66,-17"  | :azimuthal
  eurasia_to_the_pole | "-10,20,150,90"    | :azimuthal
  antarctica          | "-180,-90,180,-60" | :azimuthal
  northern_hemisphere | "-180,0,180,90"    | :azimuthal
  eastern_hemisphere  | "-20,-90,160,90"   | :azimuthal
}

test "well-known regions get the family that an atlas would use" {
  example = each(Example.all)
  expect choose(region_at(example.edges), each(Keep.all)).method.family == example.family
}

expect setting_of(region_at("world")) == :vast
expect setting_of(region_at("-180,-30,180,30")) == :tropical_band

test "the chosen projection shows all of the region, and keeps what was asked" (
  seed: u32,
  keep: Keep,
) {
  var rng = random.new(seed)
  asked = any_region(edit rng)
  map = choose(asked, keep)
  (low, high) = map.limits()
  for across in 0..=4 {
    for up in 0..=4 {
      place = asked.place(F64(across) / 4.0, F64(up) / 4.0)
      if place.lat().abs() > 85.0 { continue }
      expect low - 1e-6 <= map.chart(place).lat <= high
      stretch = map.stretch_at(place)
      kept = if keep == :area { stretch.long * stretch.short } else { stretch.long / stretch.short }
      expect kept.is_near(1.0, 1e-6)
    }
  }
}
