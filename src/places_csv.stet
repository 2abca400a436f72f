// Reads places from a spreadsheet that was saved as CSV.
import csv
import ./features { Feature }
import ./sphere { Latitude, Longitude, Position }

data Row { name: Text = "", latitude: Latitude, longitude: Longitude }
Row is csv.Csv

const degree_columns: List<Text> = ["latitude", "longitude"]

// Other columns are ignored.
pub fn read(text: Str) -> List<Feature> {
  separator = csv.guess_separator(text)
  var rows = csv.named_reader(text, separator), places = List<Feature>()
  rows.rename_columns(heading => full_name(heading.trim().lower_ascii()))
  for column in degree_columns {
    if rows.names.has(column) { continue }
    fail csv.RecordError {
      column,
      line: 1,
      message: "there's no column with this name",
      hint: "the first row has to name the columns",
    }
  }

  while rows.next() {
    if rows.row.all(cell => cell.is_blank()) { continue }

    // Degrees have no thousands, so a comma in one can only be a decimal comma.
    has_comma = degree_columns.any(column => rows.get(column) is some(cell) and cell.has(','))
    row = rows.decode<Row>(csv.RecordOptions {
      allow_missing: ["name"],
      trim_cells: true,
      decimal_mark: if has_comma { :comma } else { :point },
    })

    places.push(Feature {
      name: row.name,
      shapes: [:place(Position { lon: row.longitude, lat: row.latitude })],
    })
  }

  places
}

fn full_name(heading: Str) -> Text {
  match heading {
    "lat" => "latitude"
    "lon" | "long" | "lng" => "longitude"
    else => heading
  }
}
