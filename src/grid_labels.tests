import random
import ./printout { Printout, any_sheet, degrees_in }
import ./projection { Keep, Method }
import ./samples { any_region, chosen_view_at, distance_to_ink, named_or_chosen_view }
import ./sheet { Request, Sheet }
import ./view { Framing }

fn labels_on(map: View) -> List<Label> {
  var space = Space(map.page)
  space.reserve_frame(map.frame)
  place(map, grid.draw(map), edit space)
}

test "a world map has longitudes above and below, and latitudes at the sides" {
  map = chosen_view_at("world")
  labels = labels_on(map)
  expect labels.count(label => label.center.y < map.frame.low.y) == 13
  expect labels.count(label => label.center.y > map.frame.high.y) == 13
  expect labels.filter(label => label.center.x < map.frame.low.x - mm).map(label => label.text)
    == ["60°S", "30°S", "0°", "30°N", "60°N"]
}

test "every line of these maps is named" {
  edges = each(
    "world",
    "-180,0,180,90",
    "-180,-90,180,-60",
    "90,-90,-90,90",
    "27,41,-169,78",
    "-76,-56,-66,-17",
  )
  map = chosen_view_at(edges, each(Keep.all))
  lines = grid.draw(map)
  labels = labels_on(map)
  for line in lines.meridians + lines.parallels {
    expect labels.any(label => label.text == line.name())
  }
}

test "on any map, a label is by its line and clear of the others" (
  seed: u32,
  method: Method,
  framing: Framing,
) {
  var rng = random.new(seed)
  map = named_or_chosen_view(any_region(edit rng), method, framing)
  lines = grid.draw(map)
  labels = labels_on(map)
  expect labels.size >= 2
  for i, label in labels {
    reach = F64(label.bounds().width() / 2 + 6 * mm)
    expect (lines.meridians + lines.parallels).any(line => {
      line.name() == label.text and distance_to_ink(line.runs, label.center) <= reach
    })

    for other in labels[..i] { expect not samples.overlap(label.bounds(), other.bounds()) }
  }
}

// "0°" may be the equator or Greenwich.
fn is_named_by(line: GridLine, text: Str) -> Bool {
  others = if line.kind == :meridian { ["N", "S"] } else { ["E", "W"] }
  is_of_kind = others.all(end => not text.ends_with(end))
  is_of_kind and sphere.wrapped(degrees_in(text) - F64(line.seconds) / 3600.0).is_near(0.0, 1e-9)
}

fn expect_true_labels(made: Sheet) {
  paper = Printout(made)
  lines = made.grid.meridians + made.grid.parallels
  printed = paper.find("grid-labels", "text").filter(each => each.attribute("aria-hidden") is none)
  expect printed.size == made.grid_labels.size and not printed.is_empty()
  for i, label in printed {
    // Digits are about 0.7 of the font's size tall.
    font_size = label.font_size()
    center = label.on_page(label.number("x"), label.number("y") - 0.35 * font_size).rounded()
    expect label.style("text-anchor") == "middle" and font_size == F64(size)
    expect center == made.grid_labels[i].center and label.text == made.grid_labels[i].text

    // A pupil takes a label for the nearest meridian's, or the nearest parallel's.
    reach = F64(made.grid_labels[i].bounds().width() / 2 + 6 * mm)
    expect lines.filter(line => is_named_by(line, label.text)).any(line => {
      distance = distance_to_ink(line.runs, center)
      distance <= reach
        and lines.all(
          other => other.kind != line.kind or distance_to_ink(other.runs, center) >= distance
        )
    })
  }
}

test "on any printed sheet, a label names the nearest line of its kind" (
  seed: u32,
  method: Method,
) {
  expect_true_labels(any_sheet(seed, method))
}

test "so it does at the frame, at the horizon and on the map" {
  region = samples.region_at(each("world", "-180,0,180,90", "90,-90,-90,90", "27,41,-169,78"))
  expect_true_labels(sheet.compose([], Request { keep: each(Keep.all), region }))
}
