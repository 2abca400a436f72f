// Runs the command on parallels, bands and shapes at the date line.
import server/scenarios
import ./clip
import ./main { saved_map, with_tool, write_features, write_geometry }
import ./page
import ./samples
import ./sphere

const africa = "-20,-35,55,38"

test "the Tropic of Cancer crosses Africa from side to side" with scenarios {
  with_tool(() => {
    write_geometry("LineString", "[[-180,23.5],[180,23.5]]")
    (_, paper) = saved_map("in.geojson -k area -r {africa}", reporting: "1 clipped")
    map = samples.chosen_view_at(africa)
    [tropic] = paper.layer("routes") else panic("expected one run")
    expect tropic[0].x == map.frame.low.x and tropic.last()?.x == map.frame.high.x
    for lon in -20..=55 {
      expect map.locate(sphere.direction(F64(lon), 23.5)) is some(dot)
        and samples.distance_to_ink([tropic], dot) <= 5.0
    }
  })
}

test "the Arctic Circle gets a map of the pole, and goes right round it" with scenarios {
  with_tool(() => {
    write_geometry("LineString", "[[360,66.5],[0,66.5]]")
    (_, paper) = saved_map("in.geojson -k area", reporting: "around a pole")
    expect paper.only("routes", "path").attribute("class") == "whole"
    [circle] = paper.layer("routes") else panic("expected one run")
    map = samples.chosen_view(samples.region_at("-180,66.5,180,90"), :area, :roomy)
    pole = page.spot_at(map.locate(sphere.direction(0.0, 90.0)) else panic("it's in view"))
    radius = pole.distance_to(page.spot_at(circle[0]))
    expect circle.last() == circle[0] and clip.signed_area(circle).abs() > 3.14 * radius * radius
    expect circle.all(dot => pole.distance_to(page.spot_at(dot)).is_near(radius, 2.0))
  })
}

test "a route's step from 180 to -180 doesn't cross Africa" with scenarios {
  with_tool(() => {
    crossing = "[[170,10],[180,10],[-180,10],[-170,10]]"
    write_geometry("LineString", crossing)
    (_, paper) = saved_map("in.geojson -k area -r {africa}", reporting: "1 out of view")
    expect paper.layer("routes").is_empty()
  })
}

test "the tropics are a band of land across the world, with two coasts" with scenarios {
  with_tool(() => {
    tropics = "[[[-180,-23.5],[180,-23.5],[180,23.5],[-180,23.5]]]"
    write_geometry("Polygon", tropics)
    (_, paper) = saved_map("in.geojson -k area -r world", reporting: "1 drawn whole")
    expect paper.share_of_land().is_near(23.5.to_radians().sin(), 0.001)
    expect paper.layer("coasts").size == 2
    for coast in paper.layer("coasts") { expect coast.all(dot => dot.y == coast[0].y) }
  })
}

test "a band of over half the globe fills a map that's inside it" with scenarios {
  with_tool(() => {
    band = "[[[-180,-60],[-180,60],[180,60],[180,-60],[-180,-60]]]"
    write_geometry("Polygon", band)
    (_, paper) = saved_map("in.geojson -k shape -r 0,-10,20,10", reporting: "1 clipped")
    expect paper.share_of_land() == 1.0 and paper.layer("coasts").is_empty()
  })
}

test "a lake in the world's box stays water" with scenarios {
  with_tool(() => {
    world = "[[-180,-90],[180,-90],[180,90],[-180,90],[-180,-90]]"
    lake = "[[-30,-30],[30,-30],[30,30],[-30,30],[-30,-30]]"
    write_geometry("Polygon", "[{world},{lake}]")
    (_, paper) = saved_map("in.geojson -k area -r -5,-5,5,5", reporting: "1 out of view")
    expect paper.layer("land").is_empty()
  })
}

test "an island that stops 1 km short of the date line has all four coasts" with scenarios {
  with_tool(() => {
    island = "[[[179.9,-16.9],[179.99,-16.9],[179.99,-16.8],[179.9,-16.8],[179.9,-16.9]]]"
    edges = "179.8,-17,-179.9,-16.7"
    write_geometry("Polygon", island)
    (_, paper) = saved_map("in.geojson -k area -r {edges}", reporting: "1 drawn whole")
    coasts = paper.layer("coasts")
    map = samples.chosen_view_at(edges)
    for (lon, lat) in [(179.95, -16.9), (179.99, -16.85), (179.95, -16.8), (179.9, -16.85)] {
      expect map.locate(sphere.direction(lon, lat)) is some(dot)
        and samples.distance_to_ink(coasts, dot) <= 5.0
    }
  })
}

test "a map that lies in a lake has no coast where the file cuts that lake" with scenarios {
  with_tool(() => {
    shore = "[[140,-40],[-140,-40],[-140,40],[140,40],[140,-40]]"
    west = "[[150,-30],[180,-30],[180,30],[150,30],[150,-30]]"
    east = "[[-180,-30],[-150,-30],[-150,30],[-180,30],[-180,-30]]"
    write_geometry("Polygon", "[{shore},{west},{east}]")
    (_, paper) = saved_map(
      "in.geojson --keep area --region 170,-10,-170,10",
      reporting: "1 feature: 0 drawn whole, 0 clipped, 1 out of view",
    )
    expect paper.layer("coasts").is_empty() and paper.layer("land").is_empty()
  })
}

test "at the date line, a spit has a coast, and land beside a lake has none" with scenarios {
  with_tool(() => {
    west_shore = "[[140,-40],[180,-40],[180,40],[140,40],[140,-40]]"
    west_lake = "[[150,-30],[180,-30],[180,30],[150,30],[150,-30]]"
    east_shore = "[[-180,-40],[-140,-40],[-140,40],[-180,40],[-180,-40]]"
    east_lake = "[[-180,-30],[-150,-30],[-150,30],[-180,30],[-180,-30]]"
    whole_shore = "[[140,-40],[-140,-40],[-140,40],[140,40],[140,-40]]"
    halves = "[[{west_shore},{west_lake}],[{east_shore},{east_lake}]]"
    write_features([
      (`"name": "Spit"`, "Polygon", "[[[180,0],[180,8],[180,4],[180,0]]]"),
      (`"name": "Lake in halves"`, "MultiPolygon", halves),
      (`"name": "Lake to the east"`, "Polygon", "[{whole_shore},{east_lake}]"),
    ])
    (lines, paper) = saved_map("in.geojson --keep area --region 170,-10,-170,10 --list")
    expect lines[3] == "3 features: 1 drawn whole, 1 clipped, 1 out of view"
    expect paper.only("coasts", "path").attribute("data-feature") == "1"

    map = samples.chosen_view_at("170,-10,-170,10")
    expect paper.fill_at(map, 175.0, 0.0) is not none and paper.fill_at(map, -175.0, 0.0) is none
  })
}
