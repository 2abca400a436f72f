import random
import ./printout { Printout, any_sheet, degrees_in, meters_in, number_in }
import ./projection { Keep, Method }
import ./samples { any_region, chosen_view_at, named_or_chosen_view }
import ./sheet { Request, Sheet }
import ./sphere { Vector, direction }

test "on Mercator, the bar matches the equator's 40,030 km" {
  map = chosen_view_at("world", :shape)
  found = bar(map)
  expect distance_name(found.meters) == "10,000 km"
  expect (F64(map.frame.width()) / F64(found.length)).is_near(4.003, 0.001)
  expect note(map) == "Scale about 1:241,000,000, true along the equator"
}

test "the note says where the scale is true" {
  expect note(chosen_view_at("world")).ends_with("true along 35°N and 35°S")
  expect note(chosen_view_at("-125,24,-66,48")).ends_with("true along 28°N and 44°N")
  expect note(chosen_view_at("-76,-56,-66,-17")).ends_with("true at 36.5°S 71°W")
  expect note(chosen_view_at("-180,-90,180,-60")).ends_with("true at the South Pole")
}

test "on any map, the bar measures a short walk where the scale is true" (
  seed: u32,
  method: Method,
) {
  var rng = random.new(seed)
  map = named_or_chosen_view(any_region(edit rng), method)
  lat = match map.projection.contact {
    :cylinder(true_lat) | :cone(true_lat, _) | :plane(true_lat) => true_lat
  }

  from = direction(map.projection.meridian, lat)
  to = direction(map.projection.meridian + 1e-4, lat - 1e-4.copysign(lat))
  walked = from.angle_to(to).to_radians() * 6_371_000.0
  on_page = map.spot(map.projection.chart(from)).distance_to(map.spot(map.projection.chart(to)))
  found = bar(map)
  expect (on_page / F64(found.length) * F64(found.meters) / walked).is_near(1.0, 0.001)
  expect 28 * mm <= found.length <= 70 * mm
}

// Returns the places where the note says that the scale is true.
fn places_named(words: Str, any_lon: F64) -> List<Vector> {
  match words.words().list() {
    ["along", "the", "equator"] => [direction(any_lon, 0.0)]
    ["along", lat] => [direction(any_lon, degrees_in(lat))]
    // Mercator stops there, so it's measured a meter short.
    ["along", "85°N", "and", "85°S"] => [84.99999, -84.99999].map(lat => direction(any_lon, lat))
    ["along", one, "and", other] => [one, other].map(lat => direction(any_lon, degrees_in(lat)))
    ["at", "the", "North", "Pole"] => [direction(0.0, 90.0)]
    ["at", "the", "South", "Pole"] => [direction(0.0, -90.0)]
    ["at", lat, lon] => [direction(degrees_in(lon), degrees_in(lat))]
    else => panic("expected a place")
  }
}

// Returns the dots to a meter, by laying a ruler on the bar.
fn measured_bar(paper: Printout) -> F64 {
  [zero, total] = paper.find("scale-bar", "text") else panic("expected a number at each end")
  expect zero.text == "0" and [zero, total].all(end => end.style("text-anchor") == "middle")
  start = zero.position()
  length = total.position().x - start.x

  // The blocks fill the space between the numbers, in equal steps of a round distance.
  blocks = paper.find("scale-bar", "rect")
  step = length / F64(blocks.size)
  expect "{meters_in(total.text) / F64(blocks.size)}".trim_chars("0") is "1" | "2" | "5"
  for i, block in blocks {
    expect block.position().x.is_near(start.x + F64(i) * step, 1.0)
    expect block.number("width").is_near(step, 1.0) and block.number("height") > 0.0
    expect [zero, total].all(end => 0.0 < block.position().y - end.position().y < F64(2 * mm))
    expect i == 0 or block.style("fill") != blocks[i - 1].style("fill")
  }

  length / meters_in(total.text)
}

fn expect_true_scale(made: Sheet) {
  paper = Printout(made)
  line = paper.find("legend", "text").first_where(each => each.text.starts_with("Scale about 1:"))
    else panic("expected a note on the scale")
  (ratio, some(words)) = line.text.trim_prefix("Scale about 1:")
      .trim_suffix(".")
      .cut_text(", true ")
    else panic("expected it to say where that's true")

  // The ratio only holds if a unit prints as a dot.
  root = paper.elements[0]
  [width, height] = ["width", "height"].map(side => {
    page.nearest(100.0 * number_in(root.attribute(side)?.strip_suffix("mm") else "no size"))
  }) else panic("two")

  expect root.attribute("viewbox") == "0 0 {width} {height}"

  on_bar = measured_bar(paper)
  for place in places_named(words, made.view.region.middle_lon()) {
    for bearing in [0.0, 45.0, 90.0] {
      pace = samples.pace(made.view, place, bearing)
      on_map = pace.x.hypot(pace.y)
      expect (on_bar / on_map).is_near(1.0, 0.0002)
      expect (number_in(ratio) * on_map / 100_000.0).is_near(1.0, 0.0051)  // It has three digits.
    }
  }
}

test "on any printed sheet, the bar and the ratio are true where the note says" (
  seed: u32,
  method: Method,
) {
  expect_true_scale(any_sheet(seed, method))
}

test "so they are for each wording of the note" {
  edges = each(
    "world",
    "-125,24,-66,48",
    "10,50,10.1,50.01",
    "-76,-56,-66,-17",
    "-180,-90,180,-60",
    "-180,0,180,90",
  )
  expect_true_scale(sheet.compose([], Request {
    keep: each(Keep.all),
    region: samples.region_at(edges),
  }))
}

test "so they are on a Mercator map that's true at its limit" {
  made = samples.named_or_chosen_sheet(:mercator, [], samples.region_at("10,84.99,11,90"))
  expect note(made.view).ends_with("true along 85°N and 85°S")
  expect_true_scale(made)
}
