// Runs the command, and checks the names and the title that it prints on the map.
import server/scenarios { run_command, write_file }
import ./main { saved_map, with_tool }
import ./typeset

const far_east =
  "name,lat,lon,kind\nЮЖНО-САХАЛИНСК,46.96,142.73,port\nКОМСОМОЛЬСК-НА-АМУРЕ,50.55,137.01,town\n"

test "names that don't fit are reported, and their places still count" with scenarios {
  point = `{"type": "Feature", "properties": {"name": "Twin"}, "geometry": {"type": "Point", "coordinates": [0, 0]}}`
  crowd = `{"type": "FeatureCollection", "features": [` + List.filled(20, point).join(",") + "]}"
  with_tool(() => {
    run = run_command("- -k area", input: crowd)
    left_off = 20 - run.stdout.count("<text>Twin</text>")
    expect run.stderr.ends_with(
      "20 drawn whole, 0 clipped, 0 out of view\nNo room for {left_off} place names\n"
    )
  })
}

test "nine schools on one spot are all drawn, and the first four are named" with scenarios {
  with_tool(() => {
    rows = List.filled_by(9, i => "School {i + 1},48.2,16.4\n")
    write_file("towns.csv", "name,lat,lon\n" + rows.join(""))
    (_, paper) = saved_map("towns.csv --keep area", reporting: "No room for 5 place names")
    names = paper.find("place-labels", "text").filter(name => name.attribute("aria-hidden") is none)
    expect paper.layer("places").size == 9
    expect names.map(name => name.text) == ["School 1", "School 2", "School 3", "School 4"]
  })
}

test "names in Cyrillic capitals stand beside their dots and symbols" with scenarios {
  with_tool(() => {
    write_file("towns.csv", far_east)
    (lines, paper) =
      saved_map(each("towns.csv --keep area", "towns.csv --keep area -r 125,44,155,54 --by kind"))
    expect lines[0] == "2 features: 2 drawn whole, 0 clipped, 0 out of view"
    expect paper.find("place-labels", "g").count(name => name.tags[0].get("id") is none) == 2
    typeset.expect_clear_names(paper)
  })
}

test "a long title in Cyrillic capitals is on the paper" with scenarios {
  with_tool(() => {
    write_file("towns.csv", far_east)
    title = "ПОЛИТИЧЕСКАЯ КАРТА МИРА: ВАЖНЕЙШИЕ МОРСКИЕ И ВОЗДУШНЫЕ МАРШРУТЫ В 2026 ГОДУ"
    (_, paper) = saved_map("towns.csv --keep area -r 125,44,155,54 --by kind --title '{title}'")
    expect paper.only("title", "text").text == title
    typeset.expect_title_on_paper(paper)
  })
}
