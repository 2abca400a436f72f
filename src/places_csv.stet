// Reads places from a spreadsheet that was saved as CSV.
//
// Headings are compared in two ways:
// - Two are the same column if they have the same `column_key`. That finds the name, the latitude
//   and the longitude, and refuses two columns for one of them.
// - `--by` also finds a heading that's the same by Turkish rules for capitals, and refuses a file
//   only if it finds two.
import csv
import unicode
import ./features { Feature }
import ./sphere { Latitude, Longitude, Position }

data Row { name: Text = "", latitude: Latitude, longitude: Longitude }
Row is csv.Csv

const degree_columns: List<Text> = ["latitude", "longitude"]

// `field` names the column that holds each place's value. Other columns are ignored.
pub fn read(text: Str, field: Str? = none) -> List<Feature> {
  separator = csv.guess_separator(text)
  headings = headings_of(text, separator)
  value_column = if field is some(wanted) { headings.find(wanted) } else { none }
  numbered = with_unused_headings_numbered(text, separator, headings)
  var rows = csv.named_reader(numbered, separator), places = List<Feature>()
  rows.rename_columns(column_key)
  for column in degree_columns {
    if rows.names.has(column) { continue }
    fail csv.RecordError {
      column,
      line: 1,
      message: "there's no column with this name",
      hint: "the first row has to name the columns",
    }
  }

  while rows.next() {
    if rows.row.all(cell => cell.is_blank()) { continue }

    // Degrees have no thousands, so a comma in one can only be a decimal comma.
    has_comma = degree_columns.any(column => rows.get(column) is some(cell) and cell.has(','))
    row = rows.decode<Row>(csv.RecordOptions {
      allow_missing: ["name"],
      trim_cells: true,
      decimal_mark: if has_comma { :comma } else { :point },
    })

    places.push(Feature {
      name: row.name,
      shapes: [:place(Position { lon: row.longitude, lat: row.latitude })],
      value: if value_column is some(column) { features.value_in(rows.row[column]) } else { none },
    })
  }

  places
}

// The first row as it was written, before any of it is numbered. An empty file has no cells there.
data Headings { cells: List<Text>, line: Size, row_number: Size }

fn headings_of(text: Str, separator: csv.Separator) -> Headings {
  var rows = csv.reader(text, separator)
  cells: List<Text> = if rows.next() { rows.row } else { [] }
  Headings { cells, line: rows.line, row_number: rows.row_number }
}

// Returns the column that `--by` names.
fn Headings.find(self, field: Str) -> Int? {
  matches = @cells.map(heading => {
    column_key(heading) == column_key(field)
      or turkish_column_key(heading) == turkish_column_key(field)
  })

  if matches.count(is_match => is_match) > 1 {
    fail csv.ParseError { line: @line, kind: :duplicate_column }
  }

  matches.find(true)
}

// The reader refuses any heading that's repeated. So if one is, this numbers the unused columns,
// which leaves only the used ones to clash. It keeps their line breaks, and so the rows' numbers.
fn with_unused_headings_numbered(text: Str, separator: csv.Separator, headings: Headings) -> Text {
  keys = headings.cells.map(heading => column_key(heading))
  if Set.of(keys).size == keys.size { return text }

  var changes = List<csv.Change>()
  for column, heading in headings.cells {
    if csv.column_names<Row>().has(keys[column]) { continue }
    changes.push(:set(headings.row_number, column, "{column} {heading}"))
  }

  csv.with_changes(text, csv.Writer.for_programs(separator), changes) catch csv.MissingRow(_) {
    panic("the headings were just read")
  }
}

// Ignores case, outer spaces, how an accent was typed, and whether the heading is abbreviated.
fn column_key(heading: Str) -> Text { unabbreviated(unicode.name_key(heading)) }

// In Turkish the capital of i is İ, and I is the capital of ı. Unicode's own rules leave that out.
fn turkish_column_key(heading: Str) -> Text {
  column_key(unicode.nfc(heading).replace("İ", "i").replace("I", "ı"))
}

fn unabbreviated(take name: Text) -> Text {
  match name {
    "lat" => "latitude"
    "lon" | "long" | "lng" => "longitude"
    else => name
  }
}
