import random
import ./projection { Keep, Method }
import ./samples {
  along, any_position, any_region, chosen_view_at, distance_to_ink, named_or_chosen_view, path,
}
import ./view { Framing }

fn drawn(map: View, degrees: [(Int, Int)]) -> Stroke { draw(map, sphere.corners(path(degrees))) }

test "a flight over the date line leaves at the right edge and comes back at the left" {
  map = chosen_view_at("world", each(Keep.all))
  flight = drawn(map, [(140, 36), (-122, 38)])
  [first, second] = flight.runs else panic("expected two runs")
  leaves = first[first.size - 1]
  expect leaves.x == map.frame.high.x and second[0] == Point { x: map.frame.low.x, y: leaves.y }
  expect flight.is_cut
}

test "on a map of the Pacific, that flight is one line" {
  flight = drawn(chosen_view_at("120,20,-110,65", each(Keep.all)), [(140, 36), (-122, 38)])
  expect flight.runs.size == 1 and not flight.is_cut
}

test "a flight over the pole isn't drawn along the top of the map" {
  map = chosen_view_at("world", each(Keep.all))
  flight = drawn(map, [(-90, 60), (90, 60)])
  expect flight.runs.size == 2
  expect flight.runs.all(run => run.all(point => point.x == run[0].x))
}

test "a route stops at the horizon" {
  map = chosen_view_at("-180,0,180,90", each(Keep.all))
  route = drawn(map, [(45, 30), (45, -60)])
  expect route.is_cut and route.runs[0].last() == map.locate(sphere.direction(45.0, 0.0))
  expect drawn(map, [(45, -1), (-100, -1)]).runs.is_empty()
}

test "a route that's smaller than a dot is still drawn" {
  speck =
    draw(chosen_view_at("world"), [sphere.direction(10.0, 10.0), sphere.direction(10.00001, 10.0)])
  expect speck.runs.size == 1 and not speck.is_cut
}

test "so is a walk of a few steps around the South Pole" {
  walk = [
    sphere.direction(-4.5, -90.0),
    sphere.direction(-144.1, -89.99998),
    sphere.direction(0.5, -89.99994),
  ]
  speck = draw(chosen_view_at("world"), walk)
  expect speck.runs.size == 1 and speck.runs[0].size == 1 and not speck.is_cut
}

test "any route is inked along its great circle, and nowhere else" (
  seed: u32,
  method: Method,
  framing: Framing,
) {
  var rng = random.new(seed)
  map = named_or_chosen_view(any_region(edit rng), method, framing)
  corners = sphere.corners(List.filled_by(3, _ => any_position(edit rng, map.region)))
  stroke = draw(map, corners)
  expect samples.longest_step(stroke.runs) <= trace.longest_step + 2.0

  // Every visible point of the great circle is within 0.05 mm of the ink.
  for i in 1..corners.size {
    for part in 0..50 {
      place = along(corners[i - 1], corners[i], (F64(part) + 0.37) / 50.0)
      if samples.is_torn(map, place) { continue }
      point = map.locate(place) else {
        expect stroke.is_cut or stroke.runs.is_empty()
        continue
      }

      if samples.is_on_frame(map, point) { continue }
      expect distance_to_ink(stroke.runs, point) <= 5.0
    }
  }

  // Every point that's inked is on one of the great circles.
  for point in trace.follow(map, corners, :great_circle).points {
    chart = chart_of(point)
    place = sphere.direction(chart.lon, chart.lat)
    turned =
      corners.map(corner => map.projection.chart(corner)).map(c => sphere.direction(c.lon, c.lat))
    var detour = 360.0
    for i in 1..turned.size {
      direct = turned[i - 1].angle_to(turned[i])
      detour = min(detour, turned[i - 1].angle_to(place) + place.angle_to(turned[i]) - direct)
    }

    expect detour < 1e-8
  }
}
