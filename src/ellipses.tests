import random
import ./printout { Element, Printout, any_sheet, meters_in }
import ./projection { Keep, Method }
import ./samples { any_region, chosen_view_at, named_or_chosen_view }
import ./sheet { Request, Sheet }
import ./view { Framing }
import ./scale

test "on Mercator, a circle at 60 degrees is twice as wide as one on the equator" {
  map = chosen_view_at("world", :shape)
  found = draw(map, grid.draw(map))
  radius = scale.to_dots(map, found.meters)
  expect found.meters == 500_000 and found.drawn.size == 25
  expect found.drawn[0].long.is_near(radius, 0.01)
    and found.drawn[24].long.is_near(2.0 * radius, 0.01)
}

test "a small circle on the ground lands on its ellipse" {
  map = chosen_view_at("-90,-90,90,90")
  place = sphere.direction(each(-60.0, 45.0), each(-50.0, 30.0))
  ellipse = ellipse_at(map, place, 1000) else panic("that's in view")
  center = map.spot(map.projection.chart(place))
  east = sphere.direction(place.lon() + 90.0, 0.0)
  for step in 0..12 {
    bearing = (30.0 * F64(step)).to_radians()
    edge = place.plus(east, bearing.sin() / 6371.0).plus(place.cross(east), bearing.cos() / 6371.0)
    spot = map.spot(map.projection.chart(edge))
    (right, up) = (spot.x - center.x, center.y - spot.y)
    tilt = ellipse.angle.to_radians()
    along = (right * tilt.cos() + up * tilt.sin()) / ellipse.long
    across = (up * tilt.cos() - right * tilt.sin()) / ellipse.short
    expect along.hypot(across).is_near(1.0, 0.001)
  }
}

test "any map has ellipses, all equal in area or all round" (
  seed: u32,
  method: Method,
  framing: Framing,
) {
  var rng = random.new(seed)
  map = named_or_chosen_view(any_region(edit rng), method, framing)
  found = draw(map, grid.draw(map))
  radius = scale.to_dots(map, found.meters)
  expect not found.drawn.is_empty()
  for ellipse in found.drawn {
    expected_long = if method.keeps == :area {
      radius * radius / ellipse.short
    } else {
      ellipse.short
    }

    expect ellipse.long.is_near(expected_long, 0.01)
  }
}

// Returns the radius that the key names, once it's seen to be the radius that the key draws.
fn key_meters(paper: Printout, map: View) -> F64 {
  words = paper.find("ellipse-key", "text").map(line => line.text).join(" ")
  meters = meters_in(
    words.trim_prefix("The ellipses show how the map stretches this circle, ")
      .trim_suffix(" in radius.")
  )
  radius = paper.only("ellipse-key", "circle").number("r")
  expect radius.is_near(meters / 6_371_000.0 * map.dots_per_radius, 0.051) and radius >= F64(mm)
  meters
}

fn crossing_at(made: Sheet, center: Point) -> Vector? {
  for meridian in made.grid.meridians {
    for parallel in made.grid.parallels {
      place = sphere.direction(to_degrees(meridian.seconds), to_degrees(parallel.seconds))
      if made.view.locate(place) == center { return place }
    }
  }

  none
}

// Returns how far an ellipse reaches from its center toward `heading`, which is one dot long.
fn reach_of(ellipse: Element, heading: (F64, F64)) -> F64 {
  center = ellipse.on_page(0.0, 0.0)
  [long, short] = [
    ellipse.on_page(ellipse.number("rx"), 0.0),
    ellipse.on_page(0.0, ellipse.number("ry")),
  ].map(tip => (tip.x - center.x) * heading.0 + (tip.y - center.y) * heading.1) else panic("two")
  long.hypot(short)
}

fn expect_true_ellipses(made: Sheet) {
  paper = Printout(made)
  meters = key_meters(paper, made.view)
  printed = paper.find("ellipses", "ellipse")
  expect printed.size == made.ellipses.drawn.size and not printed.is_empty()
  for ellipse in printed {
    center = ellipse.on_page(ellipse.number("cx"), ellipse.number("cy"))
    place = crossing_at(made, center.rounded()) else panic("expected it to be on a crossing")
    paces = [0.0, 90.0].map(bearing => samples.pace(made.view, place, bearing))

    // The radii are written to 0.1 dot, and the angle to 0.1°.
    rounding = 0.1 + 0.05.to_radians() * ellipse.number("rx")
    for degrees in 0..180 by 30 {
      heading = (F64(degrees).to_radians().cos(), F64(degrees).to_radians().sin())
      [north, east] = paces.map(pace => pace.x * heading.0 + pace.y * heading.1) else panic("two")
      expect reach_of(ellipse, heading).is_near(meters * north.hypot(east), rounding)
    }
  }
}

test "on any printed sheet, each ellipse is the key's circle as the map stretches it there" (
  seed: u32,
  method: Method,
) {
  expect_true_ellipses(any_sheet(seed, method))
}

test "so it is on the maps that stretch and tilt the most" {
  region = samples.region_at(each("world", "-90,-90,90,90", "27,41,-169,78"))
  expect_true_ellipses(sheet.compose([], Request { keep: each(Keep.all), region }))
}
