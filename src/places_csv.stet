// Reads places from a spreadsheet that was saved as CSV.
import csv
import unicode
import ./features { Feature }
import ./sphere { Latitude, Longitude, Position }

data Row { name: Text = "", latitude: Latitude, longitude: Longitude }
Row is csv.Csv

const degree_columns: List<Text> = ["latitude", "longitude"]

// `field` names the column that holds each place's value. Other columns are ignored.
pub fn read(text: Str, field: Str? = none) -> List<Feature> {
  separator = csv.guess_separator(text)
  value_column = if field is some(heading) { find_column(text, separator, heading) } else { none }
  numbered = with_unused_headings_numbered(text, separator)
  var rows = csv.named_reader(numbered, separator), places = List<Feature>()
  rows.rename_columns(full_name)
  for column in degree_columns {
    if rows.names.has(column) { continue }
    fail csv.RecordError {
      column,
      line: 1,
      message: "there's no column with this name",
      hint: "the first row has to name the columns",
    }
  }

  while rows.next() {
    if rows.row.all(cell => cell.is_blank()) { continue }

    // Degrees have no thousands, so a comma in one can only be a decimal comma.
    has_comma = degree_columns.any(column => rows.get(column) is some(cell) and cell.has(','))
    row = rows.decode<Row>(csv.RecordOptions {
      allow_missing: ["name"],
      trim_cells: true,
      decimal_mark: if has_comma { :comma } else { :point },
    })

    places.push(Feature {
      name: row.name,
      shapes: [:place(Position { lon: row.longitude, lat: row.latitude })],
      value: if value_column is some(column) { features.value_in(rows.row[column]) } else { none },
    })
  }

  places
}

// This goes by the headings as they were written, before any are numbered.
fn find_column(text: Str, separator: csv.Separator, heading: Str) -> Int? {
  var rows = csv.reader(text, separator)
  if not rows.next() { return none }
  matches = rows.row.map(each => is_same_heading(each, heading))
  if matches.count(is_match => is_match) > 1 {
    fail csv.ParseError { line: rows.line, kind: :duplicate_column }
  }

  matches.find(true)
}

fn is_same_heading(one: Str, other: Str) -> Bool {
  full_name(one) == full_name(other) or turkish_name(one) == turkish_name(other)
}

// In Turkish the capital of i is İ, and I is the capital of ı. Unicode's own rules leave that out.
fn turkish_name(heading: Str) -> Text {
  full_name(unicode.nfc(heading).replace("İ", "i").replace("I", "ı"))
}

// The reader refuses any heading that's repeated. So if one is, this numbers the unused columns,
// which leaves only the used ones to clash. It keeps their line breaks, and so the rows' numbers.
fn with_unused_headings_numbered(text: Str, separator: csv.Separator) -> Text {
  var rows = csv.reader(text, separator), changes = List<csv.Change>()
  if not rows.next() or Set.of(rows.row.map(heading => full_name(heading))).size == rows.row.size {
    return text
  }

  for column, heading in rows.row {
    if csv.column_names<Row>().has(full_name(heading)) { continue }
    changes.push(:set(rows.row_number, column, "{column} {heading}"))
  }

  csv.with_changes(text, csv.Writer.for_programs(separator), changes) catch csv.MissingRow(_) {
    panic("the headings were just read")
  }
}

fn full_name(heading: Str) -> Text {
  name = unicode.name_key(heading)
  match name {
    "lat" => "latitude"
    "lon" | "long" | "lng" => "longitude"
    else => name
  }
}
