import random
import ./projection { Keep, Method }
import ./samples { any_region, chosen_view_at, named_or_chosen_view }
import ./sphere { direction }

test "the paper turns to suit the region" {
  expect chosen_view_at("world").page == Paper.a4.landscape()
  expect chosen_view_at("-76,-56,-66,-17").page == Paper.a4.portrait()
}

test "north is up and east is right" {
  map = chosen_view_at(
    each("world", "-20,20,60,50", "0,-40,40,40", "-20,-10,80,-5"),
    each(Keep.all),
  )
  middle = map.locate(map.region.place(0.5, 0.5)) else panic("the middle is in view")
  expect map.locate(map.region.place(0.5, 0.7)) is some(north) and north.y < middle.y
  expect map.locate(map.region.place(0.7, 0.5)) is some(east) and east.x > middle.x
}

test "a place behind the horizon is out of view, even where the frame has room" {
  map = chosen_view_at("-180,0,180,90", each(Keep.all))
  expect map.locate(direction(45.0, 0.0)) is not none
  expect map.locate(direction(45.0, -0.01)) is none
}

test "the frame fits the page and holds the region" (seed: u32, method: Method, framing: Framing) {
  var rng = random.new(seed)
  map = named_or_chosen_view(any_region(edit rng), method, framing)
  expect map.page.room().has(map.frame.low) and map.page.room().has(map.frame.high)
  for across in 0..=4 {
    for up in 0..=4 {
      place = map.region.place(F64(across) / 4.0, F64(up) / 4.0)
      is_off_mercator = map.projection.method == :mercator and place.lat().abs() > 85.0 + 1e-9
      expect (map.locate(place) is none) == is_off_mercator
    }
  }
}

test "any frame is at least 4 cm each way" (seed: u32, method: Method, framing: Framing) {
  var rng = random.new(seed)
  frame = named_or_chosen_view(samples.any_neighborhood(edit rng), method, framing).frame
  expect min(frame.width(), frame.height()) >= 40 * mm - 1
}

test "a speck of a region is drawn at 1:2,500" {
  expect chosen_view_at("10,50,10.0000001,50.0000001").dots_per_radius == life_size / 2500.0
}

test "a key leaves the map showing the same ground, and no thinner than 4 cm" (
  seed: u32,
  method: Method,
  framing: Framing,
  paper: Paper,
) {
  var rng = random.new(seed)
  shown = samples.any_neighborhood(edit rng)
  [plain, keyed] = [false, true].map(has_key => {
    View(named_or_chosen_view(shown, method).projection, shown, framing, paper, has_key)
  }) else panic("two")

  shrink = keyed.dots_per_radius / plain.dots_per_radius
  expect keyed.page == plain.page and 0.8 < shrink <= 1.0
  expect keyed.page.room().has(keyed.frame.low) and keyed.page.room().has(keyed.frame.high)
  for (small, large) in [
    (keyed.frame.width(), plain.frame.width()),
    (keyed.frame.height(), plain.frame.height()),
  ] {
    expect F64(small).is_near(shrink * F64(large), 2.0) and small >= min(large, 40 * mm) - 5
  }

  middle = plain.projection.chart(shown.place(0.5, 0.5))
  (from, to) = (plain.spot(middle), keyed.spot(middle))
  expect (to.x - F64(keyed.frame.low.x)).is_near(shrink * (from.x - F64(plain.frame.low.x)), 1.0)
  expect (to.y - F64(keyed.frame.low.y)).is_near(shrink * (from.y - F64(plain.frame.low.y)), 1.0)
  expect plain.key_area is none
    and keyed.key_area is some(area)
    and not samples.overlap(area, keyed.frame)
}

test "the key goes where it leaves the map larger" {
  (edges, is_below) =
    each(("world", true), ("10,50,10.0000001,50.0000001", true), ("-71,-56,-70,-17", false))
  plain = chosen_view_at(edges)
  keyed = View(plain.projection, plain.region, :exact, :a4, has_key: true)
  expect keyed.key_area is some(area) and (area.low.y > keyed.frame.high.y) == is_below
  expect keyed.dots_per_radius > 0.95 * plain.dots_per_radius
}
