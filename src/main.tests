// These tests run the real main on a simulated machine, and try its files, report and exit codes.
// Those in main_*.tests try the maps that it draws, by the helpers that are here.
import tasks
import server/scenarios { CommandResult, read_file, run_command, write_file }
import ./printout { Printout }

const pacific = `
  {"type": "FeatureCollection", "features": [
    {"type": "Feature", "properties": {"name": "Suva <&> \u0001"},
     "geometry": {"type": "Point", "coordinates": [178.4, -18.1]}},
    {"type": "Feature", "properties": {"name": "Ferry"},
     "geometry": {"type": "LineString", "coordinates": [[178.4, -18.1], [-171.8, -13.8]]}},
    {"type": "Feature",
     "geometry": {"type": "Polygon", "coordinates": [[[172, -41], [178, -38], [173, -35]]]}}]}
  `

pub const mainland_africa = "[[[-15,15],[10,35],[35,32],[50,10],[20,-34],[8,3],[-15,15]]]"

pub fn with_tool(scene: fn()) {
  files: List<(Str, [u8])> = [
    ("pacific.json", pacific),
    ("bad.json", `{"type": "Point", "coordinates": [0, 91]}`),
  ]
  scenarios.run(main, autostart: false, files: files, scene)
}

fn refusal(exit_code: Int, message: Str) -> CommandResult {
  CommandResult { exit_code, stderr: "mapsheet: {message}\n" }
}

pub fn write_geometry(kind: Str, coordinates: Str) {
  write_file("in.geojson", "\{\"type\": \"{kind}\", \"coordinates\": {coordinates}}")
}

// Each row has a feature's properties, its kind of geometry and its coordinates.
pub fn write_features(rows: [(Str, Str, Str)]) {
  items = rows.map(((properties, kind, coordinates)) => """
    \{"type": "Feature", "properties": \{{properties}}, "geometry": \{"type": "{kind}", "coordinates": {coordinates}}}
    """)
  write_file("in.geojson", `{"type": "FeatureCollection", "features": [` + items.join(",") + "]}")
}

// Runs the command, which has to succeed with `reporting` somewhere in its report. Returns that
// report, less its line on the projection, and the map that was saved.
pub fn saved_map(arguments: Str, reporting: Str = "") -> (List<Text>, Printout) {
  run = run_command("{arguments} -o map.svg")
  expect run.exit_code == 0 and run.stdout == "" and run.stderr.contains(reporting)
  var lines = List<Text>()
  for line in run.stderr.lines() {
    if not line.contains(" projection, for ") { lines.push(line) }
  }

  (lines, printout.parse(read_file("map.svg") else panic("expected a map")))
}

pub fn expect_refused(arguments: Str, exit_code: Int, message: Str) {
  expect run_command("{arguments} -o map.svg") == refusal(exit_code, message)
  expect read_file("map.svg") is none
}

test "the map is printed, and the projection and the count are reported" with scenarios {
  with_tool(() => {
    run = run_command("pacific.json --keep area --title Fiji")
    expect run.exit_code == 0
      and run.stdout.starts_with("<svg ")
      and run.stdout.ends_with("</svg>\n")
    expect run.stderr == """
      Lambert azimuthal equal-area projection, for true area in a region within one hemisphere
      3 features: 3 drawn whole, 0 clipped, 0 out of view

      """
    expect run.stdout.contains(">Fiji</text>")
    expect run.stdout.contains("3 features: 3 drawn whole, 0 clipped, 0 out of view")
    expect run.stdout.contains("<title>Suva &lt;&amp;&gt; \u{FFFD}</title>")
  })
}

test "--list says what became of each feature, in every file" with scenarios {
  with_tool(() => {
    run = run_command(
      "pacific.json - -k shape --region 175,-20,-178,-10 --list",
      input: `{"type": "Point", "coordinates": [179, -12]}`,
    )
    expect run.stderr.lines().map(line => line.split('\t').list().first_items(2).join(" ")) == [
      "1 drawn whole",
      "2 clipped",
      "3 out of view",
      "4 drawn whole",
      "Stereographic azimuthal projection, for true local shape in a region within one hemisphere",
      "4 features: 2 drawn whole, 1 clipped, 1 out of view",
    ]
    expect run.stdout.contains(`data-feature="2" class="clipped"`)
    expect not run.stdout.contains(`data-feature="3"`)
  })
}

test "a wide region on standard input is drawn on letter paper that's turned" with scenarios {
  input = `
    {"type": "FeatureCollection", "features": [
      {"type": "Feature", "properties": {"name": "Suva"},
       "geometry": {"type": "Point", "coordinates": [178.4, -18.1]}},
      {"type": "Feature", "properties": {"name": "Ferry"},
       "geometry": {"type": "LineString", "coordinates": [[178.4, -18.1], [-171.8, -13.8]]}},
      {"type": "Feature", "properties": {"name": "Nowhere"}, "geometry": null}]}
    `
  with_tool(() => {
    run = run_command(
      "- --keep shape --region 170,-22,-175,-14 --paper letter --list -o map.svg",
      input: input,
    )
    expect run.exit_code == 0 and run.stdout == "" and run.stderr.contains("2\tclipped\tFerry")
    expect read_file("map.svg") is some(saved)
      and saved.contains(`width="279.4mm" height="215.9mm"`)
  })
}

test "a name can't send codes to the terminal" with scenarios {
  with_tool(() => {
    write_file("towns.csv", "name,lat,lon\n\"Apia\n\u{1B}[8m\",-13.8,-171.8\n")
    expect run_command("towns.csv -k area --list").stderr.lines()[0]
      == "1\tdrawn whole\tApia \u{FFFD}[8m"
  })
}

test "places can come from a spreadsheet" with scenarios {
  with_tool(() => {
    write_file("towns.CSV", "name,lat,lon\nApia,-13.8,-171.8\n")
    expect run_command("pacific.json towns.CSV -k area").stdout.contains("<text>Apia</text>")
    write_file("towns.CSV", "name,lat,lon\nApia,-171.8,-13.8\n")
    expect run_command("towns.CSV -k area")
      == refusal(1, "towns.CSV: latitude: must be -90.0 to 90.0, on line 2")
  })
}

test "a spreadsheet may have two columns of notes, but not of latitudes" with scenarios {
  with_tool(() => {
    write_file("places.csv", "name,lat,lon,latitude\nSuva,-18.1,178.4,5\n")
    expect run_command("places.csv -k area -o map.svg")
      == refusal(1, "places.csv: two columns have the same name, on line 1")
    expect read_file("map.svg") is none

    write_file("places.csv", "name,note,lat,lon,note\nSuva,capital,-18.1,178.4,port\n")
    run = run_command("places.csv -k area -o map.svg")
    expect run.exit_code == 0 and run.stderr.contains("1 drawn whole")
    expect read_file("map.svg") is some(saved) and saved.contains("<text>Suva</text>")
  })
}

test "--out saves what would have been printed" with scenarios {
  with_tool(() => {
    expect run_command("pacific.json -k area --paper letter -o map.svg").stdout == ""
    expect read_file("map.svg") == run_command("pacific.json -k area --paper letter").stdout
    expect read_file("map.svg") is some(saved) and saved.contains(`width="215.9mm"`)
  })
}

test "each kind of mistake has its message and exit code" with scenarios {
  with_tool(() => {
    expect run_command("bad.json -k area -o map.svg") == refusal(
      1,
      `bad.json: "coordinates": has a latitude that isn't from -90 to 90 (longitude comes first)`,
    )
    expect read_file("map.svg") is none
    expect run_command("x.json -k area") == refusal(2, `"x.json": no such file or folder`)
    expect run_command("pacific.json -k area -o pacific.json")
      == refusal(2, "--out would overwrite the input pacific.json")
    expect run_command("pacific.json -k area -r 0,9,9,0").stderr.contains("--region has to be")
    expect run_command("pacific.json").stderr.contains("--keep is needed")
    expect run_command("pacific.json -k area -o nowhere/map.svg").exit_code == 3
  })
}

test "a run that goes wrong writes no map, and leaves its input alone" with scenarios {
  suva = `{"type":"Point","coordinates":[178.4,-18.1]}`
  (input, options, exit_code, message) = each(
    (`{"type":"Point","coordinates":[35.7,139.7]}`, "-o map.svg", 1, "longitude comes first"),
    (suva, "--projection mercator -o map.svg", 2, "can't --keep area"),
    (suva, "-o ./in.geojson", 2, "would overwrite the input"),
    (suva, "-o nowhere/map.svg", 3, "nowhere"),
  )
  with_tool(() => {
    write_file("in.geojson", input)
    run = run_command("in.geojson --keep area {options}")
    expect run.exit_code == exit_code and run.stdout == "" and run.stderr.contains(message)
    expect read_file("map.svg") is none and read_file("nowhere/map.svg") is none
    expect read_file("in.geojson") == input
  })
}

// Changes one byte of a valid input, or truncates the input there.
test "damaged input is refused or drawn, without a hang or a panic" (
  position: u16,
  new_byte: u8?,
  keep: Keep,
) {
  var input = copy pacific.bytes
  index = Int(position) % input.size
  if new_byte is some(byte) { input[index] = byte } else { input.truncate(index) }
  features = geojson.read(input) catch _ { return }
  _ = tasks.isolated(
    limits: tasks.Limits { cpu: :total(10s), memory: 1 << 28 },
    () => svg.write(sheet.compose(features, Request { keep })).size,
  )
}
