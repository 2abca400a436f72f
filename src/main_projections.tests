// Runs the command with --projection.
import server/scenarios { run_command, write_file }
import ./clip { Point }
import ./main {
  expect_refused, mainland_africa, saved_map, with_tool, write_features, write_geometry,
}
import ./printout

const greenland = "[[[-44,60],[-22,70],[-20,81],[-40,83],[-68,78],[-53,69],[-44,60]]]"
const two_towns = "name,lat,lon\nLisbon,38.7,-9.1\nHelsinki,60.2,24.9\n"

fn is_upright(run: [Point]) -> Bool { run.all(dot => dot.x == run[0].x) }
fn is_level(run: [Point]) -> Bool { run.all(dot => dot.y == run[0].y) }

test "Greenland on Mercator has straight meridians, and circles that grow northward"
    with scenarios {
  with_tool(() => {
    note = "Mercator projection, for true local shape, as requested"
    write_geometry("Polygon", greenland)
    (_, paper) =
      saved_map("in.geojson --projection mercator", reporting: "{note}\n1 feature: 1 drawn whole")
    expect paper.has_note(note)
    expect paper.grid_runs().all(run => is_upright(run) or is_level(run))
    expect paper.grid_runs().count(run => is_upright(run)) >= 4

    circles = paper.find("ellipses", "ellipse").sorted_by(circle => -circle.position().y)
    radii = circles.map(circle => circle.number("rx"))
    expect circles.all(circle => circle.number("rx") == circle.number("ry"))
    expect radii.is_sorted() and radii[radii.size - 1] > 2.0 * radii[0]
  })
}

test "Europe on Albers has curved parallels" with scenarios {
  with_tool(() => {
    write_file("towns.csv", two_towns)
    run = run_command("towns.csv --keep area --projection albers --region -10,35,40,70")
    note = "Albers equal-area conic projection, for true area, as requested"
    paper = printout.parse(run.stdout)
    expect run.exit_code == 0 and run.stderr.lines()[0] == note and paper.has_note(note)

    // A parallel ends level with its start, and sags in between.
    parallels = paper.grid_runs().filter(line => line.last()?.y == line[0].y)
    expect parallels.size >= 4 and parallels.all(line => line[line.size / 2].y > line[0].y + 100)
  })
}

test "Greenland on an equal-area cylinder has a scale that's true in Greenland" with scenarios {
  with_tool(() => {
    options = "--projection cylindrical-equal-area --region -75,58,-10,84"
    write_geometry("Polygon", greenland)
    (_, paper) = saved_map(
      "in.geojson {options}",
      reporting: "1 feature: 1 drawn whole, 0 clipped, 0 out of view",
    )
    expect paper.find("legend", "text").any(line => line.text.contains("true along 76.2°N"))
  })
}

test "the Arctic on a stereographic map has the pole in the middle" with scenarios {
  with_tool(() => {
    options = "--keep shape --projection stereographic --region -180,55,180,90"
    note = "Stereographic azimuthal projection, for true local shape, as requested"
    write_geometry("Polygon", greenland)
    (_, paper) = saved_map("in.geojson {options}", reporting: note)
    frame = paper.only("frame", "rect")
    middle = frame.on_page(
      frame.number("x") + frame.number("width") / 2.0,
      frame.number("y") + frame.number("height") / 2.0,
    )
    expect paper.grid_runs().count(run => run.last() == middle.rounded()) == 12
  })
}

test "a projection that doesn't suit the region is refused, with the reason" with scenarios {
  with_tool(() => {
    write_features([(`"name": "Africa"`, "Polygon", mainland_africa)])
    write_file("towns.csv", two_towns)
    for (arguments, title, reason) in [
      ("in.geojson --projection lambert-conic", "Lambert conformal conic", "crosses the equator"),
      ("towns.csv --projection albers -r 0,60,40,85", "Albers equal-area conic", "reaches 85°"),
      (
        "towns.csv --projection lambert-azimuthal --region world",
        "Lambert azimuthal equal-area",
        "goes beyond the map's horizon",
      ),
      ("towns.csv --projection mercator -r 0,85,40,90", "Mercator", "has no part short of 85°"),
    ] {
      expect_refused(
        arguments,
        2,
        "the {title} projection doesn't suit this region, which {reason}",
      )
    }
  })
}

test "a projection has to be one of the six, and agree with any --keep" with scenarios {
  with_tool(() => {
    six =
      "cylindrical-equal-area, mercator, albers, lambert-conic, lambert-azimuthal, stereographic"
    expect_refused(
      "pacific.json --projection robinson",
      2,
      "--projection has to be one of {six} (see --help)",
    )
    expect_refused("pacific.json", 2, "--projection or --keep is needed (see --help)")
    expect_refused(
      "pacific.json --keep area --projection mercator",
      2,
      "the Mercator projection is for true local shape, so it can't --keep area",
    )
    expect_refused(
      "pacific.json --keep shape --projection albers",
      2,
      "the Albers equal-area conic projection is for true area, so it can't --keep shape",
    )
  })
}
