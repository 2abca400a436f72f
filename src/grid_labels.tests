import random
import ./projection { Keep }
import ./samples { any_region, distance_to_ink, view_for, view_of }
import ./view { Framing }

fn labels_on(map: View) -> List<Label> {
  var space = Space(map.page)
  space.reserve_frame(map.frame)
  place(map, grid.draw(map), edit space)
}

test "a world map has longitudes above and below, and latitudes at the sides" {
  map = view_of("world")
  labels = labels_on(map)
  expect labels.count(label => label.center.y < map.frame.low.y) == 13
  expect labels.count(label => label.center.y > map.frame.high.y) == 13
  expect labels.filter(label => label.center.x < map.frame.low.x - mm).map(label => label.text)
    == ["60°S", "30°S", "0°", "30°N", "60°N"]
}

test "every line of these maps is named" {
  edges = each(
    "world",
    "-180,0,180,90",
    "-180,-90,180,-60",
    "90,-90,-90,90",
    "27,41,-169,78",
    "-76,-56,-66,-17",
  )
  map = view_of(edges, each(Keep.all))
  lines = grid.draw(map)
  labels = labels_on(map)
  for line in lines.meridians + lines.parallels {
    expect labels.any(label => label.text == line.name())
  }
}

test "on any map, a label is by its line and clear of the others" (
  seed: u32,
  keep: Keep,
  framing: Framing,
) {
  var rng = random.new(seed)
  map = view_for(any_region(edit rng), keep, framing)
  lines = grid.draw(map)
  labels = labels_on(map)
  expect labels.size >= 2
  for i, label in labels {
    reach = F64(label.bounds().width() / 2 + 6 * mm)
    expect (lines.meridians + lines.parallels).any(line => {
      line.name() == label.text and distance_to_ink(line.runs, label.center) <= reach
    })

    for other in labels[..i] { expect not samples.overlap(label.bounds(), other.bounds()) }
  }
}
