// Reads features from GeoJSON (RFC 7946).
import json { Node }
import ./features { Feature, Line, Outline, Ring, Shape }
import ./sphere { Latitude, Longitude, Position }

// Accepts a FeatureCollection, one Feature or a bare geometry. `field` names the property that
// holds each feature's value.
pub fn read(source: [u8], field: Str? = none) -> List<Feature> {
  document = json.parse(source)
  root = document.root()
  if root.at("type").text() == "FeatureCollection" {
    root.at("features").items().map(item => feature(item, field))
  } else {
    [feature(root, field)]
  }
}

fn feature(node: Node, field: Str?) -> Feature {
  if node.at("type").text() != "Feature" { return Feature { shapes: shapes(node, false) } }

  properties = node.at("properties")
  geometry = node.at("geometry")

  // The capitals and "featurecla" are how Natural Earth's files spell these.
  name = first_text(properties, ["name", "NAME", "Name", "title"])
  is_coast = first_text(properties, ["kind", "featurecla"]).lower_ascii() is "coast" | "coastline"
  Feature {
    name,
    shapes: if geometry.has_value() { shapes(geometry, is_coast) } else { [] },
    value: if field is some(key) { value(properties.at(key)) } else { none },
  }
}

fn value(property: Node) -> Text? {
  match property.value() {
    :missing | :null => none
    :text(written) | :number(written) => features.value_in(written)
    :bool(truth) => "{truth}"
    :list(_) | :object(_) | :raw =>
      fail property.error("is a list or an object, so it can't name a group")
  }
}

fn first_text(properties: Node, keys: [Str]) -> Text {
  for key in keys {
    if properties.at(key).as_text() is some(text) { return text }
  }

  ""
}

// The JSON parser limits how deep collections can nest.
fn shapes(geometry: Node, is_coast: Bool) -> List<Shape> {
  kind = geometry.at("type").text()
  if kind == "GeometryCollection" {
    return geometry.at("geometries").items().list().flat_map(part => shapes(part, is_coast))
  }

  coordinates = geometry.at("coordinates")
  if coordinates.as_list() is some(items) and items.count() == 0 { return [] }
  match kind {
    "Point" => [:place(position(coordinates))]
    "MultiPoint" => coordinates.items().map(item => Shape.place(position(item)))
    "LineString" => [line(coordinates, is_coast)]
    "MultiLineString" => coordinates.items().map(item => line(item, is_coast))
    "Polygon" => [outline(coordinates)]
    "MultiPolygon" => coordinates.items().map(item => outline(item))
    else => fail geometry.at("type").error("isn't a kind of GeoJSON geometry")
  }
}

fn line(node: Node, is_coast: Bool) -> Shape {
  path = Line.of(positions(node)) else fail node.error("needs at least two positions")
  if is_coast { :coast(path) } else { :route(path) }
}

fn outline(node: Node) -> Shape {
  var rings = node.items().map(item => ring(item))
  if rings.is_empty() { fail node.error("needs at least one ring") }
  shore = rings.remove(0)
  :outline(Outline { shore, holes: rings })
}

fn ring(node: Node) -> Ring {
  features.ring_through(positions(node)) else fail node.error("needs at least three corners")
}

fn positions(node: Node) -> List<Position> { node.items().map(item => position(item)) }

// A third number, the height, is ignored.
fn position(node: Node) -> Position {
  lon = Longitude.of(node.item(0).float())
    else fail node.error("has a longitude that isn't from -360 to 360")
  lat = Latitude.of(node.item(1).float())
    else fail node.error("has a latitude that isn't from -90 to 90 (longitude comes first)")
  Position { lon, lat }
}
