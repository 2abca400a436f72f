fn at(lon: Longitude, lat: Latitude) -> Position { Position { lon, lat } }

fn problem(source: Str) -> Text {
  _ = read(source) catch e { return "{e}" }
  "no problem"
}

test "a collection keeps every feature, even one with no geometry" {
  source = `
    {"type": "FeatureCollection", "features": [
      {"type": "Feature", "properties": {"name": "Suva"},
       "geometry": {"type": "Point", "coordinates": [178.4, -18.1, 6]}},
      {"type": "Feature", "properties": null, "geometry": null},
      {"type": "Feature", "geometry": {"type": "Polygon", "coordinates": []}},
      {"type": "Feature", "properties": {"NAME": "Shore", "featurecla": "Coastline"},
       "geometry": {"type": "LineString", "coordinates": [[0, 1], [2, 3]]}}]}
    `
  expect read(source) == [
    Feature { name: "Suva", shapes: [:place(at(178.4, -18.1))] },
    Feature { shapes: [] },
    Feature { shapes: [] },
    Feature { name: "Shore", shapes: [:coast([at(0.0, 1.0), at(2.0, 3.0)])] },
  ]
}

test "a geometry with many parts is one feature, and an open ring is closed" {
  source = `
    {"type": "GeometryCollection", "geometries": [
      {"type": "MultiPoint", "coordinates": [[1, 2], [3, 4]]},
      {"type": "MultiLineString", "coordinates": [[[1, 2], [3, 4]]]},
      {"type": "MultiPolygon", "coordinates": [[[[0,0],[9,0],[0,9]], [[1,1],[2,1],[1,2],[1,1]]]]}]}
    `
  shore: Ring = [at(0.0, 0.0), at(9.0, 0.0), at(0.0, 9.0), at(0.0, 0.0)]
  hole: Ring = [at(1.0, 1.0), at(2.0, 1.0), at(1.0, 2.0), at(1.0, 1.0)]
  expected: List<Shape> = [
    :place(at(1.0, 2.0)),
    :place(at(3.0, 4.0)),
    :route([at(1.0, 2.0), at(3.0, 4.0)]),
    :outline(Outline { shore, holes: [hole] }),
  ]
  expect read(source) == [Feature { shapes: expected }]
}

test "a mistake is reported with where it is" {
  expect problem(`{"type": "LineString", "coordinates": [[0, 0], [35, 139]]}`)
    == `"coordinates[1]": has a latitude that isn't from -90 to 90 (longitude comes first)`
  expect problem(`{"type": "Point", "coordinates": [361, 0]}`).contains("-360 to 360")
  expect problem(`{"type": "LineString", "coordinates": [[0, 0]]}`).contains("two positions")
  expect problem(`{"type": "Polygon", "coordinates": [[[0, 0], [1, 1]]]}`).contains("three corners")
  expect problem(`{"type": "MultiPolygon", "coordinates": [[]]}`).contains("one ring")
  expect problem(`{"type": "Circle", "coordinates": [0, 0]}`).contains("isn't a kind")
}

test "collections that nest without end are refused" {
  opening = `{"type": "GeometryCollection", "geometries": [`
  expect read(opening.repeat(50_000) + "]}".repeat(50_000)) fails json.Error { .. }
}
