import random
import ./projection { Keep }
import ./samples { any_region, view_for, view_of }
import ./view { Framing }
import ./scale

test "on Mercator, a circle at 60 degrees is twice as wide as one on the equator" {
  map = view_of("world", :shape)
  found = draw(map, grid.draw(map))
  radius = scale.to_dots(map, found.meters)
  expect found.meters == 500_000 and found.drawn.size == 25
  expect found.drawn[0].long.is_near(radius, 0.01)
    and found.drawn[24].long.is_near(2.0 * radius, 0.01)
}

test "a small circle on the ground lands on its ellipse" {
  map = view_of("-90,-90,90,90")
  place = sphere.direction(each(-60.0, 45.0), each(-50.0, 30.0))
  ellipse = ellipse_at(map, place, 1000) else panic("that's in view")
  center = map.spot(map.projection.chart(place))
  east = sphere.direction(place.lon() + 90.0, 0.0)
  for step in 0..12 {
    bearing = (30.0 * F64(step)).to_radians()
    edge = place.plus(east, bearing.sin() / 6371.0).plus(place.cross(east), bearing.cos() / 6371.0)
    spot = map.spot(map.projection.chart(edge))
    (right, up) = (spot.x - center.x, center.y - spot.y)
    tilt = ellipse.angle.to_radians()
    along = (right * tilt.cos() + up * tilt.sin()) / ellipse.long
    across = (up * tilt.cos() - right * tilt.sin()) / ellipse.short
    expect along.hypot(across).is_near(1.0, 0.001)
  }
}

test "any map has ellipses, all equal in area or all round" (
  seed: u32,
  keep: Keep,
  framing: Framing,
) {
  var rng = random.new(seed)
  map = view_for(any_region(edit rng), keep, framing)
  found = draw(map, grid.draw(map))
  radius = scale.to_dots(map, found.meters)
  expect not found.drawn.is_empty()
  for ellipse in found.drawn {
    expected_long = if keep == :area { radius * radius / ellipse.short } else { ellipse.short }
    expect ellipse.long.is_near(expected_long, 0.01)
  }
}
