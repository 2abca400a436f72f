import random
import ./projection { Keep }
import ./samples { any_region, view_for, view_of }
import ./sphere { direction }

test "on Mercator, the bar matches the equator's 40,030 km" {
  map = view_of("world", :shape)
  found = bar(map)
  expect distance_name(found.meters) == "10,000 km"
  expect (F64(map.frame.width()) / F64(found.length)).is_near(4.003, 0.001)
  expect note(map) == "Scale about 1:241,000,000, true along the equator"
}

test "the note says where the scale is true" {
  expect note(view_of("world")).ends_with("true along 35°N and 35°S")
  expect note(view_of("-125,24,-66,48")).ends_with("true along 28°N and 44°N")
  expect note(view_of("-76,-56,-66,-17")).ends_with("true at 36.5°S 71°W")
  expect note(view_of("-180,-90,180,-60")).ends_with("true at the South Pole")
}

test "on any map, the bar measures a short walk where the scale is true" (seed: u32, keep: Keep) {
  var rng = random.new(seed)
  map = view_for(any_region(edit rng), keep)
  lat = match map.projection.contact {
    :cylinder(true_lat) | :cone(true_lat, _) | :plane(true_lat) => true_lat
  }

  from = direction(map.projection.meridian, lat)
  to = direction(map.projection.meridian + 1e-4, lat - 1e-4.copysign(lat))
  walked = from.angle_to(to).to_radians() * 6_371_000.0
  on_page = map.spot(map.projection.chart(from)).distance_to(map.spot(map.projection.chart(to)))
  found = bar(map)
  expect (on_page / F64(found.length) * F64(found.meters) / walked).is_near(1.0, 0.001)
  expect 28 * mm <= found.length <= 70 * mm
}
