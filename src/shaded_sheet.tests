// Reads back whole sheets with groups, and compares the map with its key.
import random
import ./clip { Point, Rect }
import ./features { Feature, Shape }
import ./page { Paper, mm }
import ./printout { Printout }
import ./projection { Keep }
import ./samples { overlap }
import ./sheet { Request }
import ./sphere
import ./typeset

data Example { given: List<Feature>, request: Request, breaks: Text }

// The values are from 0 to 7, and any breaks are 1, 2 and so on.
fn any_example(seed: Int, keep: Keep) -> Example {
  var rng = random.new(seed)
  near = samples.any_neighborhood(edit rng)
  var given = List<Feature>()
  for i in 0..rng.between(1, 14) {
    shapes = List.filled_by(rng.between(1, 2), _ => match samples.any_shape(edit rng, near) {
      :route(line) if rng.below(3) == 0 => Shape.coast(line)
      other => other
    })

    has_value = i == 0 or rng.below(4) > 0
    given.push(Feature { shapes, value: if has_value { "{rng.below(8)}" } else { none } })
  }

  breaks = List.filled_by([0, rng.between(1, 6)][rng.below(2)], i => "{i + 1}")
  request = Request {
    keep,
    paper: Paper.all[rng.below(3)],
    region: if rng.below(4) == 0 { none } else { near },
  }

  Example { given, request, breaks: breaks.join(",") }
}

// Goes by the entry's words alone, as a pupil would.
fn is_for(entry: Str, value: Text?) -> Bool {
  number = value?.to_int() else return entry is "Other" | "No data"
  match entry.words().map(word => word.to_int() else -1) {
    [only] => number == only
    [-1, high] => number < high
    [low, -1, -1, high] => low <= number < high
    [low, -1, -1] => low <= number
    else => panic("expected a group's name")
  }
}

test "every piece of a feature looks like its own entry's sample, and no other's" (
  seed: u32,
  keep: Keep,
) {
  Example { given, request, breaks } = any_example(seed, keep)
  (_, paper) = printout.grouped(given, request, breaks)
  var listed = List<(Text, Text, Text)>()
  for i, name in paper.find("key", "text") {
    for path in paper.find("key-entry-{i}", "path") {
      if path.attribute("data-sample") is some(kind) {
        listed.push((name.text, kind, paper.look_of(path)))
      }
    }
  }

  for (layer, kinds) in [
    ("land", "land"),
    ("coasts", "coast line"),
    ("routes", "line"),
    ("places", "place"),
  ] {
    for path in paper.find(layer, "path") {
      number = path.attribute("data-feature")?.to_int() else continue
      value = given[number - 1].value
      look = paper.look_of(path)
      alike = listed.filter(sample => kinds.contains(sample.1) and sample.2 == look)
      expect alike.all(sample => is_for(sample.0, value))

      // A plain coast is either part of the land or a line, so it may have no sample.
      is_kind_listed = layer != "coasts" and listed.any(sample => sample.1 == kinds)
      if value is not none or is_kind_listed { expect not alike.is_empty() }
    }
  }

  // Each fill is defined once, and no two alike.
  tiles = paper.elements
    .filter(each => each.tags[0].name == "pattern")
    .filter_map(tile => tile.attribute("id"))
  for (_, _, look) in listed {
    if look.strip_prefix("url(#") is some(rest) {
      expect tiles.count(id => id == rest.cut(')').0) == 1
    }
  }

  expect Set.of(tiles.map(id => "{paper.only(id, "path").attribute("d") else ""}")).size
    == tiles.size
}

test "a feature with no group looks as it does on a map without groups" (seed: u32, keep: Keep) {
  Example { given, request, breaks } = any_example(seed, keep)
  (_, shaded) = printout.grouped(given, request, breaks)
  plain = Printout(sheet.compose(given, request))
  for layer in ["land", "coasts", "routes", "places"] {
    usual = plain.find(layer, "path").first() else continue
    for path in shaded.find(layer, "path") {
      number = path.attribute("data-feature")?.to_int() else continue
      expect (shaded.look_of(path) == plain.look_of(usual)) == (given[number - 1].value is none)
    }
  }
}

// The first has the heading, and each of the others an entry's samples and its name.
fn rows_of_key(paper: Printout) -> List<Rect> {
  paper.find("key", "text").map(text => {
    var row = typeset.line_of(text)
    if text.attribute("font-weight") is none {
      middle = text.on_page(0.0, 0.0).rounded()
      row.low = Point { x: middle.x, y: middle.y - 230 }
      row.high.y = middle.y + 230
    }

    row
  })
}

test "the key is on the paper and covers nothing, however long its names are" (
  seed: u32,
  keep: Keep,
  paper_size: Paper,
) {
  var rng = random.new(seed)
  near = samples.any_neighborhood(edit rng)
  [a, b, c] = [(0.4, 0.4), (0.6, 0.4), (0.5, 0.6)].map(((across, up)) => {
    corner = near.place(across, up)
    sphere.Position { lon: corner.lon(), lat: corner.lat() }
  }) else panic("three")

  shapes: List<Shape> = [
    :place(a),
    :route([a, b]),
    :outline(features.Outline { shore: [a, b, c, a] }),
  ]
  long = "W".repeat([1, 12, 60, 20_000][rng.below(4)])
  values = List.filled_by(rng.between(1, 8), i => some(long + "W".repeat(i))) + [none]
  given = values.map(value => Feature { shapes, value })
  (made, paper) =
    printout.grouped(given, Request { keep, paper: paper_size, region: near }, field: long)
  expect paper.find("key", "text").all(
    text => text.number("font-size") > 0.0 and (text.text.starts_with(long) or text.text == "Other")
  )

  var taken: List<Rect> = [made.view.frame]
  taken.extend(made.grid_labels.map(label => label.bounds()))

  // A line of the legend gets the paper's whole width, so that it could be of any length.
  for note in paper.find("legend", "text") {
    var line = typeset.line_of(note)
    (line.low.x, line.high.x) = (0, made.view.page.width)
    taken.push(line)
  }

  for row in rows_of_key(paper) {
    expect row.low.x >= 8 * mm and row.low.y >= made.view.frame.low.y
    expect row.high.x <= made.view.page.width - 8 * mm
      and row.high.y <= made.view.page.height - 8 * mm
    expect taken.all(other => not overlap(row, other))
    taken.push(row)
  }
}
