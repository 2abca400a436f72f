import random
import ./projection { Method }
import ./samples { any_region, chosen_view_at, distance_to_ink, named_or_chosen_view }
import ./view { Framing }

fn names(lines: [GridLine]) -> Text { lines.map(line => line.name()).join(" ") }

test "the world has a line every 30 degrees, and the date line at both edges" {
  lines = draw(chosen_view_at("world"))
  expect names(lines.parallels) == "60°S 30°S 0° 30°N 60°N"
  expect names(lines.meridians) == "150°W 120°W 90°W 60°W 30°W 0° 30°E 60°E 90°E 120°E 150°E 180°"
  expect lines.meridians[11].runs.size == 2
}

test "longitudes change from east to west at the date line" {
  expect names(draw(chosen_view_at("162,-10,-162,10")).meridians)
    == "165°E 170°E 175°E 180° 175°W 170°W 165°W"
}

test "a small map has minutes and seconds" {
  expect names(draw(chosen_view_at("-0.09,-0.04,0.09,0.04")).parallels)
    == "0°02′S 0°01′S 0° 0°01′N 0°02′N"
  expect angle_name(:meridian, -(122 * degree + 5)) == "122°00′05\u{2033}W"
}

test "on any map, each crossing that's in view has both of its lines" (
  seed: u32,
  method: Method,
  framing: Framing,
) {
  var rng = random.new(seed)
  map = named_or_chosen_view(any_region(edit rng), method, framing)
  lines = draw(map)
  expect not lines.meridians.is_empty() and not lines.parallels.is_empty()
  for _ in 0..50 {
    near = samples.any_position(edit rng, map.region)
    lon = steps_below(near.lon, lines.lon_step) * lines.lon_step
    lat = steps_below(near.lat, lines.lat_step) * lines.lat_step
    place = direction(to_degrees(lon), to_degrees(lat))
    point = map.locate(place) else continue
    if samples.is_on_frame(map, point) or lat.abs() == 90 * degree { continue }
    if samples.is_torn(map, place) or samples.is_on_horizon(map, place) { continue }
    for (kind, seconds) in [(Kind.meridian, lon), (Kind.parallel, lat)] {
      expect (lines.meridians + lines.parallels).any(line => {
        line.kind == kind
          and line.name() == angle_name(kind, seconds)
          and distance_to_ink(line.runs, point) <= 5.0
      })
    }
  }
}
