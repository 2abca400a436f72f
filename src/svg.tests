import ./features
import ./printout { Printout, any_sheet }
import ./projection { Method }
import ./samples { feature, place, region_at }
import ./sheet { Request }

fn picture(shapes: [features.Shape], request: Request) -> Text {
  write(sheet.compose([feature(shapes)], request))
}

// Returns the text between `before` and the next quote.
fn quoted_after(text: Str, before: Str) -> Text {
  rest = text.cut_text(before).1 else panic("that isn't in the picture")
  rest.cut('"').0
}

test "each run starts with a move, so pieces are never joined" {
  runs: List<List<Point>> = [[Point { x: 1, y: 2 }, Point { x: 3, y: 4 }], [Point { x: 5, y: 6 }]]
  expect path_data(runs) == "M1 2L3 4M5 6h0"
  expect path_data(runs[..1], ending: "Z") == "M1 2L3 4Z"
}

test "a route over the date line is written as two pieces" {
  text = picture([samples.route([(140, 36), (-122, 38)])], Request {
    keep: :area,
    region: region_at("world"),
  })

  expect quoted_after(text, `class="clipped" d="`).count("M") == 2
}

test "a long title shrinks to fit the page" {
  short = picture([], Request { keep: :area, title: "Ooze" })
  long = picture([], Request { keep: :area, title: "Ooze ".repeat(30) })
  expect short.contains(`font-size="650" font-weight`)

  // In arial.stet's bold widths, "Ooze " is 2.9 times as wide as the font's size. Thirty of them
  // have to fit A4's 297 mm, less a margin of 22 mm at each side.
  fitting_size = F64((297 - 2 * 22) * mm) / (30.0 * 2.9)
  expect long.contains("font-size=\"{fitting_size}\" font-weight")
}

test "the globe is only blue if there's land to set against it" {
  with_land = picture([samples.land([(0, 0), (9, 0), (0, 9)])], Request { keep: :area })
  expect quoted_after(with_land, `id="globe" fill="`) == sea
  expect quoted_after(picture([place(0, 0)], Request { keep: :area }), `id="globe" fill="`)
    == unknown_ground
}

test "an ellipse is turned counterclockwise" {
  expect ellipse(Ellipse { center: Point { x: 5, y: 6 }, long: 30.0, short: 20.0, angle: 15.0 })
      .text()
    == `<ellipse rx="30.0" ry="20.0" transform="translate(5 6) rotate(-15.0)"/>` + "\n"
}

test "the frame, the grid and every feature read back just as they were drawn" (
  seed: u32,
  method: Method,
) {
  made = any_sheet(seed, method)
  paper = Printout(made)
  frame = paper.only("frame", "rect")
  expect frame.position().rounded() == made.view.frame.low
  expect frame.number("width") == F64(made.view.frame.width())
  expect frame.number("height") == F64(made.view.frame.height())
  for id in ["globe", "rim"] {
    expect paper.only(id, "path").runs(is_closed: true) == made.globe
  }

  expect paper.only("grid", "path").runs()
    == (made.grid.meridians + made.grid.parallels).flat_map(line => line.runs)

  for i, drawn in made.features {
    marks = drawn.marks
    dots: List<List<Point>> = marks.places.map(dot => [dot])
    for (id, runs) in [
      ("land", marks.land),
      ("coasts", marks.coasts + marks.coast_lines),
      ("routes", marks.routes),
      ("places", dots),
    ] {
      paths = paper.find(id, "path").filter(path => path.number("data-feature") == F64(i + 1))
      expect paths.flat_map(path => path.runs(is_closed: id == "land")) == runs
      for path in paths {
        expect path.attribute("class") == marks.fate().name

        // A filled line would streak between its ends, and stroked land where it's closed.
        expect (path.style("fill") == "none") == (id != "land")
        expect (path.style("stroke") is none) == (id == "land")
      }
    }
  }
}

test "a coast line is kept apart from an outline's coast, but is drawn like one" {
  shapes = [samples.land([(0, 0), (9, 0), (0, 9)]), :coast(samples.path([(5, 9), (9, 9)]))]
  made = sheet.compose([feature(shapes)], Request { keep: :area })
  marks = made.features[0].marks
  expect marks.coasts.size == 1 and marks.coast_lines.size == 1
  expect Printout(made).only("coasts", "path").runs() == marks.coasts + marks.coast_lines
}

fn square(west: Int, value: Text?) -> features.Feature {
  shore = samples.land([(west, 0), (west + 9, 0), (west + 9, 9), (west, 9)])
  features.Feature { shapes: [shore], value }
}

test "grouped land lies over ungrouped land, and otherwise later over earlier" {
  values: List<Text?> = ["A", none, "B", "A", none]
  given = List.filled_by(5, i => square(i, values[i]))
  (_, paper) = printout.grouped(given, Request { keep: :area })
  paths = paper.find("land", "path")
  expect paths.map(path => path.attribute("data-feature")) == ["2", "5", "1", "3", "4"]
  expect paths.map(path => path.style("fill"))
    == [Mark.land.color, Mark.land.color, "url(#orange)", "url(#green)", "url(#orange)"]
}

test "what's drawn over the shading has white behind it, but only there" {
  lines = [samples.route([(0, 1), (30, 1)]), :coast(samples.path([(0, 2), (30, 2)])), place(3, 3)]
  given = [square(0, "A"), square(5, none), feature(lines)]
  (_, paper) = printout.grouped(given, Request { keep: :area })
  expect paper.only("shaded-land", "path").attribute("d")
    == paper.find("land", "path")[1].attribute("d")
  halos = paper.find("halos", "path")
  expect halos.all(
    each => each.style("stroke") == "white" and each.style("clip-path") == "url(#shaded-land)"
  )
  for id in ["grid", "coasts", "routes", "places"] {
    for path in paper.find(id, "path") {
      expect halos.any(
        behind => behind.runs().has(path.runs()[0]) and behind.width() > path.width()
      )
    }
  }

  bold = paper.only("bold-coasts", "path")
  expect bold.style("clip-path") == "url(#shaded-land)"
  expect bold.runs() == paper.find("coasts", "path")[..2].flat_map(path => path.runs())
  expect paper.find("halos", "ellipse").size == paper.find("ellipses", "ellipse").size
}
