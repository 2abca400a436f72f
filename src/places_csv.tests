import random
import unicode

const suva = Feature { name: "Suva", shapes: [:place(Position { lon: 178.442, lat: -18.125 })] }

test "columns are found by name, however a spreadsheet saved them" {
  text = each(
    "name,latitude,longitude\nSuva,-18.125,178.442\n",
    "\u{FEFF}Lon, Lat, Name, People\r\n178.442, -18.125, Suva, 93970\r\n,,,\r\n",
    "Name;Lat;Long\nSuva;-18,125;178,442",
    "Name;Lat;Long\nSuva;-18.125;178.442",
  )
  expect read(text) == [suva]
}

test "a name is optional" {
  expect read("lat,lon\n-18.125,178.442") == [Feature { ..suva, name: "" }]
  expect read("name,lat,lon\n,-18.125,178.442") == [Feature { ..suva, name: "" }]
}

test "a bad or missing number is reported with its line and column" {
  expect read("name,lat,lon\nA,1,2\nB,{each("91", "north", "", "NaN")},2") fails csv.RecordError {
    line: 3,
    column: "latitude",
    ..,
  }

  expect read("name,lat\nA,1") fails csv.RecordError { column: "longitude", .. }
}

test "a place isn't taken for the headings" {
  expect read("Paris,48.86,2.35\n") fails csv.RecordError { line: 1, column: "latitude", .. }
}

test "every row of places is read, or else the file is refused" {
  good = "name,lat,lon\n"
  headings = each(good, "", "\n", "name,lat,x\n", "name,y,lon\n")
  count = each(0..4)
  found = read(headings + "Suva,-18.125,178.442\n".repeat(count)) catch _ {
    expect headings != good
    return
  }

  expect found == List.filled(count, suva)
}

test "any unused columns, anywhere, change nothing that's read" (seed: u32) {
  var rng = random.new(seed)
  unused = ["note", "Note ", "", " ", "1", "1 note", "note 1", "a\nb", "a\"b", "a,b", "latitudes"]
  var headings: List<Text> = ["name", "lat", "lon"]
  var cells: List<Text> = ["Suva", "-18.125", "178.442"]
  for _ in 0..rng.below(8) {
    column = rng.below(headings.size + 1)
    headings.insert(column, unused[rng.below(unused.size)])
    cells.insert(column, "{rng.below(90)}")
  }

  var file = csv.Writer.for_programs(each(',', ';', '\t'))
  file.write_row(headings)
  file.write_row(cells)
  expect read(["", "\u{FEFF}", "\n"][rng.below(3)] + file.take_text()) == [suva]
}

test "two columns for the name, the latitude or the longitude are refused" {
  second = each("name", " NAME", "lat", "Latitude", "lon", "long", "lng", "longitude")
  expect read(
    "name,lat,lon,note,{each("note", "size")},{second}\nA,1,2,3,4,5"
  ) fails csv.ParseError { line: 1, kind: :duplicate_column }
}

test "a mistake is still found, on its own line, under headings that repeat" {
  headings = "lat,lon,\"a\nb\",\"a\nb\"\n"
  expect read(headings + "91,2,3,4") fails csv.RecordError { line: 4, column: "latitude", .. }
  expect read(headings + "1,2,3") fails csv.ParseError { line: 4, kind: :wrong_cell_count }
}

fn values(text: Str, field: Str) -> List<Text?> { read(text, field).map(place => place.value) }

test "the value's column is matched as the others are, and may be one of them" {
  text = "\u{FEFF} Climate ,name,lat,lon\n Desert ,Oasis,21.50,22\n,,,\n ,Camp,1,2\n"
  expect values(text, each("climate", "CLIMATE ")) == ["Desert", none]
  expect values(text, "Name") == ["Oasis", "Camp"]
  expect values(text, each("lat", "latitude")) == ["21.50", "1"]
  expect values(text, "rain") == [none, none]
}

test "the value is found among unused columns that share a heading" {
  text = "note,note,lat,lon,zone\na,b,1,2,Hot\n"
  expect values(text, "zone") == ["Hot"] and values(text, "1 note") == [none]
}

test "two columns for the value are refused" {
  (field, headings) = each(("zone", "zone,zone"), ("zone", "Zone, ZONE"), ("", ","))
  expect read("lat,lon,{headings}\n1,2,3,4", field) fails csv.ParseError {
    line: 1,
    kind: :duplicate_column,
  }
}

fn finds(field: Str, heading: Str) -> Bool {
  values("lat,lon,{heading}\n1,2,Hot", field) == ["Hot"]
}

fn expect_same_heading(one: Str, other: Str) {
  expect finds(one, other) and finds(other, one)
  both = "lat,lon,{one},{other}\n1,2,3,4"
  expect read(both, one) fails csv.ParseError { line: 1, kind: :duplicate_column }
  expect values(both, "lat") == ["1"]
}

test "every letter that has a capital matches it in a heading" {
  for code in 0..0x2_0000 {
    small = Char.of(u32(code)) else continue
    capital = unicode.upper_char(small)
    if capital != small { expect_same_heading("{small}", "{capital}") }
  }
}

test "a heading matches however its language writes it in capitals" {
  (small, capitals) = each(
    ("größe", "GRÖSSE"),
    ("οδός", "ΟΔΌΣ"),
    ("iklim", "İklim"),
    ("yağış", "YAĞIŞ"),
    ("e\u{301}tat", "État"),
  )
  expect_same_heading(small, capitals)
}

test "accents count in a heading" {
  (one, other) = each(("etat", "État"), ("все", "ВСЁ"), ("sıra", "sira"), ("İl", "Il"))
  expect not finds(one, other) and not finds(other, one)
  expect values("lat,lon,{other},{one}\n1,2,3,4", one) == ["4"]
}
