// Runs the command with --by, and checks the groups, their looks and the key.
import server/scenarios { write_file }
import ./main { expect_refused, mainland_africa, saved_map, with_tool, write_features }
import ./page
import ./samples
import ./typeset
import ./view { View }

const teams = "name,lat,lon,team\nP1,4,4,A\nP2,6,8,B\nP3,8,12,C\nP4,10,16,D\nP5,12,20,E\nP6,14,24,F\nP7,16,28,G\nP8,18,32,H\n"

test "climate zones and a town are grouped across files" with scenarios {
  with_tool(() => {
    lake = "[[10,7],[14,7],[14,11],[10,11],[10,7]]"
    write_features([
      (`"climate": "Desert"`, "Polygon", "[[[5,18],[15,18],[15,25],[5,25],[5,18]]]"),
      (`"climate": "Tundra"`, "Polygon", "[[[70,50],[80,50],[80,60],[70,60],[70,50]]]"),
      (`"climate": "Forest"`, "Polygon", "[[[5,4],[20,4],[20,14],[5,14],[5,4]],{lake}]"),
      (`"climate": "Desert"`, "Polygon", "[[[30,15],[60,15],[60,25],[30,25],[30,15]]]"),
      (`"name": "Mainland"`, "Polygon", "[[[2,2],[36,2],[36,27],[2,27],[2,2]],{lake}]"),
    ])
    write_file("towns.csv", "name,lat,lon,Climate\nOasis,21,22, Desert \n")
    (lines, paper) = saved_map("in.geojson towns.csv --keep area --region 0,0,40,30 --by climate")
    expect paper.key_listing() == ["climate", "Desert: land place", "Forest: land", "Other: land"]
    map = View(
      samples.chosen_view_at("0,0,40,30").projection,
      samples.region_at("0,0,40,30"),
      :exact,
      :a4,
      has_key: true,
    )
    expect [(7.0, 9.0), (12.0, 9.0), (25.0, 9.0)].map(((lon, lat)) => paper.fill_at(map, lon, lat))
      == ["url(#green)", none, "#f2e8cb"]
    expect lines == [
      "6 features: 4 drawn whole, 1 clipped, 1 out of view",
      `Group "Desert": 3 features: 2 drawn whole, 1 clipped, 0 out of view`,
      `Group "Tundra": 1 feature: 0 drawn whole, 0 clipped, 1 out of view`,
      `Group "Forest": 1 feature: 1 drawn whole, 0 clipped, 0 out of view`,
      "No group: 1 feature: 1 drawn whole, 0 clipped, 0 out of view",
    ]
  })
}

test "flights are grouped by airline, and a blank one has no group" with scenarios {
  with_tool(() => {
    write_features([
      (`"airline": "Blue"`, "LineString", "[[139.7,35.7],[-122.4,37.8]]"),
      (`"airline": "Red"`, "LineString", "[[-0.1,51.5],[18.4,-33.9]]"),
      (`"airline": "Blue"`, "LineString", "[[-0.1,51.5],[-74,40.7]]"),
      (`"airline": " "`, "LineString", "[[-180,23.5],[180,23.5]]"),
    ])
    (lines, paper) = saved_map("in.geojson --keep shape --region world --by airline")
    expect paper.key_listing() == ["airline", "Blue: line", "Red: line", "Other: line"]
    [across, _, atlantic, _] = paper.find("routes", "path")
        .filter(path => path.attribute("class") is not none)
      else panic("expected four routes")
    expect across.runs().size == 2 and paper.look_of(across) == paper.look_of(atlantic)
    expect lines[1..] == [
      `Group "Blue": 2 features: 1 drawn whole, 1 clipped, 0 out of view`,
      `Group "Red": 1 feature: 1 drawn whole, 0 clipped, 0 out of view`,
      "No group: 1 feature: 1 drawn whole, 0 clipped, 0 out of view",
    ]
  })
}

test "bands are grouped, and --list gives each feature's group" with scenarios {
  with_tool(() => {
    tropics = "[[[-180,-23.5],[180,-23.5],[180,23.5],[-180,23.5],[-180,-23.5]]]"
    arctic = "[[[-180,66.5],[180,66.5],[180,90],[-180,90],[-180,66.5]]]"
    write_features([
      (`"name": "Tropics", "zone": "Hot"`, "Polygon", tropics),
      (`"name": "Arctic", "zone": "Cold"`, "Polygon", arctic),
      (`"name": "Island"`, "Polygon", "[[[10,10],[40,10],[40,40],[10,40],[10,10]]]"),
    ])
    (lines, paper) = saved_map("in.geojson --keep area --region world --by zone --list")
    expect paper.key_listing() == ["zone", "Hot: land", "Cold: land", "Other: land"]
    expect paper.find("land", "path").map(path => path.style("fill"))
      == ["#f2e8cb", "url(#orange)", "url(#green)"]
    expect paper.find("coasts", "path").any(path => path.attribute("data-feature") == "3")
    expect lines[..3] == [
      "1\tdrawn whole\tTropics\tHot",
      "2\tdrawn whole\tArctic\tCold",
      "3\tdrawn whole\tIsland\t",
    ]
  })
}

test "a round trip by way of another airport is dashed from end to end" with scenarios {
  (airline, trip) = each(
    ("Iberia", "[[-3.57,40.49],[-58.54,-34.82],[-58.42,-34.56],[-3.57,40.49]]"),
    ("BA", "[[-0.45,51.47],[-73.78,40.64],[-0.19,51.15]]"),
  )
  with_tool(() => {
    write_features([
      ("\"airline\": \"{airline}\"", "LineString", trip),
      ("", "LineString", "[[-0.45,51.47],[18.6,-33.97]]"),
    ])
    (lines, paper) = saved_map("in.geojson --keep area --region world --by airline")
    expect lines[1] == "Group \"{airline}\": 1 feature: 1 drawn whole, 0 clipped, 0 out of view"
    [dashed, solid] = paper.find("routes", "path")
        .filter(path => path.attribute("class") == "whole")
      else panic("expected two routes")
    expect dashed.style("stroke-dasharray") == "220 170" and solid.style("stroke-dasharray") is none
    expect dashed.spoiled_length() == 0

    [run] = dashed.runs() else panic("expected one run")
    expect page.spot_at(run[0]).distance_to(page.spot_at(run[run.size - 1])) > 5000.0
  })
}

test "in a key of zones and routes, each name is by its own sample" with scenarios {
  with_tool(() => {
    write_features([
      (`"zone": "Tropical rainforest"`, "Polygon", "[[[-100,-20],[-70,-20],[-70,20],[-100,20]]]"),
      (`"zone": "Desert"`, "Polygon", "[[[-60,-20],[-30,-20],[-30,20],[-60,20]]]"),
      (`"zone": "Savanna"`, "Polygon", "[[[-20,-20],[10,-20],[10,20],[-20,20]]]"),
      (`"zone": "Steppe"`, "Polygon", "[[[20,-20],[50,-20],[50,20],[20,20]]]"),
      (`"zone": "Trade route"`, "LineString", "[[-100,30],[-70,50]]"),
      (`"zone": "Railway"`, "LineString", "[[-60,30],[-30,50]]"),
      (`"zone": "Pipeline"`, "LineString", "[[-20,30],[10,50]]"),
      (`"zone": "Ice road"`, "LineString", "[[20,30],[50,50]]"),
    ])
    (lines, paper) = saved_map("in.geojson --keep area --region world --by zone")
    expect lines[0] == "8 features: 8 drawn whole, 0 clipped, 0 out of view"
    expect paper.key_listing().size == 9
    typeset.expect_names_by_own_samples(paper)
  })
}

test "eight groups may be in view, but not nine" with scenarios {
  with_tool(() => {
    arguments = "teams.csv --keep area --region 0,0,40,30 --by team"
    write_file("teams.csv", teams + "P9,25,10,I\n")
    expect_refused(arguments, 2, "too many groups: 9 are in view, and a key holds 8")

    write_file("teams.csv", teams + "P9,-40,-120,I\n")
    (lines, paper) = saved_map(arguments)
    expect paper.key_listing()[1..] == "A B C D E F G H".words().map(team => "{team}: place")
    symbols = paper.find("places", "path").filter_map(path => path.attribute("d")?.cut('m').1)
    expect Set.of(symbols).size == 8
    expect lines.last() == `Group "I": 1 feature: 0 drawn whole, 0 clipped, 1 out of view`
  })
}

test "a group's name can't send codes to the terminal, or break a line" with scenarios {
  with_tool(() => {
    write_file("towns.csv", "name,lat,lon,zone\nApia,-13.8,-171.8,\"a\t\nb\u{1B}[8m\"\n")
    expect saved_map("towns.csv -k area --by zone --list").0 == [
      "1\tdrawn whole\tApia\ta b\u{FFFD}[8m",
      "1 feature: 1 drawn whole, 0 clipped, 0 out of view",
      "Group \"a b\u{FFFD}[8m\": 1 feature: 1 drawn whole, 0 clipped, 0 out of view",
    ]
  })
}

test "--by état finds the column État, but not the property État" with scenarios {
  with_tool(() => {
    write_file("towns.csv", "name,lat,lon,État\nLyon,45.8,4.8,France\n")
    write_features([(`"name": "Paris", "état": "France"`, "Point", "[2.3,48.9]")])
    (lines, paper) = saved_map("in.geojson towns.csv --keep area --by état")
    expect lines[1..] == [`Group "France": 2 features: 2 drawn whole, 0 clipped, 0 out of view`]
    expect paper.key_listing() == ["état", "France: place"]
    [paris, lyon] = paper.find("places", "path").filter(path => path.attribute("class") == "whole")
      else panic("expected two places")
    expect paper.look_of(paris) == paper.look_of(lyon)

    expect saved_map("in.geojson towns.csv --keep area --by État").0[2..]
      == ["No group: 1 feature: 1 drawn whole, 0 clipped, 0 out of view"]
  })
}

test "a value is found among repeated headings, and its outer spaces don't count" with scenarios {
  with_tool(() => {
    write_file(
      "orte.csv",
      """
        Notiz;Name;Lat;Long;Notiz;Klima
        a;Sevilla;37,4;-6,0;b;heiß
        ;Oslo;59,9;10,7;;kalt
        ;Kairo;30,0;31,2;;{" heiß "}

        """,
    )
    (lines, paper) = saved_map("orte.csv --keep area --by KLIMA")
    expect lines[1] == `Group "heiß": 2 features: 2 drawn whole, 0 clipped, 0 out of view`
    [sevilla, oslo, kairo] = paper.find("places", "path")
        .filter(path => path.attribute("class") == "whole")
        .map(path => paper.look_of(path))
      else panic("expected three places")
    expect sevilla == kairo and sevilla != oslo
  })
}

test "the headings Климат and климат both match, so they're refused" with scenarios {
  with_tool(() => {
    write_file("towns.csv", "name,lat,lon,Климат,климат\nСочи,43.6,39.7,тёплый,влажный\n")
    expect_refused(
      "towns.csv --keep area --by климат",
      1,
      "towns.csv: two columns have the same name, on line 1",
    )
  })
}

test "a field that's nowhere, in two columns or not a plain value is refused" with scenarios {
  with_tool(() => {
    write_file("towns.csv", "name,lat,lon,rain\nOasis,21,22,40\n")
    expect_refused(
      "towns.csv --keep area --by rainfall",
      2,
      `no feature has a value for "rainfall"`,
    )
    write_file("towns.csv", "name,lat,lon,rain,Rain\nOasis,21,22,40,41\n")
    expect_refused(
      "towns.csv -k area --by rain",
      1,
      "towns.csv: two columns have the same name, on line 1",
    )
    write_features([(`"rain": [40]`, "Point", "[100,0]")])
    expect_refused(
      "pacific.json in.geojson -k area -r 0,0,9,9 --by rain",
      1,
      `in.geojson: "features[0].properties.rain": is a list or an object, so it can't name a group`,
    )
  })
}

test "densities are grouped by range" with scenarios {
  with_tool(() => {
    write_features([
      (`"density": 9.99`, "Polygon", "[[[3,10],[9,10],[9,20],[3,20],[3,10]]]"),
      (`"density": 10`, "Polygon", "[[[10,10],[16,10],[16,20],[10,20],[10,10]]]"),
      (`"density": "49.5"`, "Polygon", "[[[17,10],[23,10],[23,20],[17,20],[17,10]]]"),
      (`"density": 50`, "Polygon", "[[[24,10],[30,10],[30,20],[24,20],[24,10]]]"),
      (`"density": null`, "Polygon", "[[[31,10],[37,10],[37,20],[31,20],[31,10]]]"),
    ])
    (lines, paper) =
      saved_map("in.geojson --keep area --region 0,0,40,30 --by density --breaks -5,10,50")
    expect paper.key_listing() == [
      "density",
      "under -5: land",
      "-5 to under 10: land",
      "10 to under 50: land",
      "50 or more: land",
      "No data: land",
    ]
    expect lines[1..] == [
      `Group "under -5": 0 features: 0 drawn whole, 0 clipped, 0 out of view`,
      `Group "-5 to under 10": 1 feature: 1 drawn whole, 0 clipped, 0 out of view`,
      `Group "10 to under 50": 2 features: 2 drawn whole, 0 clipped, 0 out of view`,
      `Group "50 or more": 1 feature: 1 drawn whole, 0 clipped, 0 out of view`,
      "No group: 1 feature: 1 drawn whole, 0 clipped, 0 out of view",
    ]
  })
}

test "a map of towns has only symbols in its key, even for an empty range" with scenarios {
  with_tool(() => {
    write_features([(`"name": "Africa"`, "Polygon", mainland_africa)])
    write_file(
      "towns.csv",
      "name,lat,lon,millions\nCairo,30,31.2,22\nLagos,6.5,3.4,15\nAccra,5.6,-0.2,2.6\n",
    )
    (lines, paper) = saved_map(
      "in.geojson towns.csv --projection mercator --region -20,-36,55,38 --by millions --breaks 1,5,20"
    )
    expect lines[1] == `Group "under 1": 0 features: 0 drawn whole, 0 clipped, 0 out of view`
    expect paper.key_listing() == [
      "millions",
      "under 1: place",
      "1 to under 5: place",
      "5 to under 20: place",
      "20 or more: place",
    ]
  })
}

test "with ranges, a value that isn't a number is refused, even out of view" with scenarios {
  with_tool(() => {
    write_file("towns.csv", "name,lat,lon,people\nOasis,21,22,\"1,234\"\n")
    files = each("towns.csv", "pacific.json towns.csv pacific.json -r 0,0,9,9")
    expect_refused(
      "{files} --keep area --by people --breaks 1000",
      1,
      `towns.csv: people: "1,234" isn't a number`,
    )
  })
}

test "bad breaks are refused, and so are breaks with no field" with scenarios {
  with_tool(() => {
    expect_refused("pacific.json -k area --breaks 10", 2, "--breaks needs --by")
    expect_refused(
      "pacific.json -k area --by name --breaks 50,10",
      2,
      "--breaks has to be one to six rising numbers, as in 10,50",
    )
  })
}
