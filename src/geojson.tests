fn at(lon: Longitude, lat: Latitude) -> Position { Position { lon, lat } }

fn problem(source: Str) -> Text {
  _ = read(source) catch e { return "{e}" }
  "no problem"
}

test "a collection keeps every feature, even one with no geometry" {
  source = `
    {"type": "FeatureCollection", "features": [
      {"type": "Feature", "properties": {"name": "Suva"},
       "geometry": {"type": "Point", "coordinates": [178.4, -18.1, 6]}},
      {"type": "Feature", "properties": null, "geometry": null},
      {"type": "Feature", "geometry": {"type": "Polygon", "coordinates": []}},
      {"type": "Feature", "properties": {"NAME": "Shore", "featurecla": "Coastline"},
       "geometry": {"type": "LineString", "coordinates": [[0, 1], [2, 3]]}}]}
    `
  expect read(source) == [
    Feature { name: "Suva", shapes: [:place(at(178.4, -18.1))] },
    Feature { shapes: [] },
    Feature { shapes: [] },
    Feature { name: "Shore", shapes: [:coast([at(0.0, 1.0), at(2.0, 3.0)])] },
  ]
}

test "a geometry with many parts is one feature, and an open ring is closed" {
  source = `
    {"type": "GeometryCollection", "geometries": [
      {"type": "MultiPoint", "coordinates": [[1, 2], [3, 4]]},
      {"type": "MultiLineString", "coordinates": [[[1, 2], [3, 4]]]},
      {"type": "MultiPolygon", "coordinates": [[[[0,0],[9,0],[0,9]], [[1,1],[2,1],[1,2],[1,1]]]]}]}
    `
  shore: Ring = [at(0.0, 0.0), at(9.0, 0.0), at(0.0, 9.0), at(0.0, 0.0)]
  hole: Ring = [at(1.0, 1.0), at(2.0, 1.0), at(1.0, 2.0), at(1.0, 1.0)]
  expected: List<Shape> = [
    :place(at(1.0, 2.0)),
    :place(at(3.0, 4.0)),
    :route([at(1.0, 2.0), at(3.0, 4.0)]),
    :outline(Outline { shore, holes: [hole] }),
  ]
  expect read(source) == [Feature { shapes: expected }]
}

test "a mistake is reported with where it is" {
  expect problem(`{"type": "LineString", "coordinates": [[0, 0], [35, 139]]}`)
    == `"coordinates[1]": has a latitude that isn't from -90 to 90 (longitude comes first)`
  expect problem(`{"type": "Point", "coordinates": [361, 0]}`).contains("-360 to 360")
  expect problem(`{"type": "LineString", "coordinates": [[0, 0]]}`).contains("two positions")
  expect problem(`{"type": "Polygon", "coordinates": [[[0, 0], [1, 1]]]}`).contains("three corners")
  expect problem(`{"type": "MultiPolygon", "coordinates": [[]]}`).contains("one ring")
  expect problem(`{"type": "Circle", "coordinates": [0, 0]}`).contains("isn't a kind")
}

test "collections that nest without end are refused" {
  opening = `{"type": "GeometryCollection", "geometries": [`
  expect read(opening.repeat(50_000) + "]}".repeat(50_000)) fails json.Error { .. }
}

fn value_with(properties: Str) -> Text? {
  read(`{"type": "Feature", "geometry": null, "properties": ` + properties + "}", "zone")[0].value
}

test "a value is text without its outer spaces, a number as written, or true or false" {
  expect value_with(`{"zone": " Hot  desert\u00a0\n"}`) == "Hot  desert"
  expect value_with(`{"zone": 1.50}`) == "1.50" and value_with(`{"zone": -1E3}`) == "-1E3"
  expect value_with(`{"zone": true}`) == "true" and value_with(`{"zone": false}`) == "false"
}

test "a value that's missing, null, blank or under another name is no value" {
  expect value_with(each("null", `{}`, `{"zone": null}`, `{"zone": " "}`, `{"Zone": "A"}`)) is none
  expect read(`{"type": "Point", "coordinates": [0, 0], "zone": "A"}`, "zone")[0].value is none
}

test "a list or an object is refused, but only as the value" {
  nested = each("[]", `["A"]`, `{}`, `{"a": 1}`)
  expect value_with(`{"zone": ` + nested + "}") fails json.Error { .. }
  expect value_with(`{"zone": "A", "other": ` + nested + "}") == "A"
}
