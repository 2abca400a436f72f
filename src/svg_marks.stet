// Writes the features' marks, and says how they look if they have no group.
part of svg

const coast_ink = "#5c5a4a"
const coast_width = 22

// Land is filled in its color, and the rest are stroked in theirs. A coast is the edge of some
// land, and a coast line is a line that's marked as a coast. `sample` labels the mark's sample in
// the key.
table Mark   | sample: Literal | color: Str | width: Int {
  land       | "land"          | "#f2e8cb"  | 0
  coast      | "coast"         | coast_ink  | coast_width
  coast_line | "line"          | coast_ink  | coast_width
  route      | "line"          | "#b3261e"  | 45
  place      | "place"         | ink        | 2 * place_labels.dot_radius
}

// These two give what's inside them the mark's plain look, which a group's style overrides.
fn layer(id: Literal, mark: Mark, inner: [Html]) -> Html {
  if mark == :land { return "<g id=\"{id}\" fill=\"{mark.color}\">\n{inner}</g>" }
  "<g id=\"{id}\" fill=\"none\" stroke=\"{mark.color}\" stroke-width=\"{mark.width}\">\n{inner}</g>"
}

fn in_plain_look(mark: Mark, inner: Html) -> Html {
  if mark == :land { return "<g fill=\"{mark.color}\">{inner}</g>" }
  "<g fill=\"none\" stroke=\"{mark.color}\" stroke-width=\"{mark.width}\">{inner}</g>"
}

// The indexes of all of a sheet's features, of those with no style, and of those with one.
data Parted { in_order: List<Int>, plain: List<Int>, grouped: List<Int> }

fn parted(sheet: Sheet) -> Parted {
  in_order = List.filled_by(sheet.features.size, index => index)
  Parted {
    plain: in_order.filter(index => sheet.style_of(index) is none),
    grouped: in_order.filter(index => sheet.style_of(index) is not none),
    in_order,
  }
}

// One path, with what it stands for. Features are numbered as in the input.
data MarkPath { mark: Mark, style: Style?, data: Str, owner: Owner }
type Owner = feature(number: Int, drawn: read Drawn) | sample

fn MarkPath.element(self) -> Html {
  :feature(number, drawn) =
    @owner else return "<path data-sample=\"{@mark.sample}\" d=\"{@data}\"/>"
  tooltip: Html = if drawn.name.is_empty() { "" } else { "<title>{drawn.name}</title>" }
  """
    <path data-feature="{number}" class="{drawn.marks.fate().name}" d="{@data}">{tooltip}</path>

    """
}

// Returns a path for each of these features that has this kind of mark.
fn paths(sheet: Sheet, mark: Mark, indexes: [Int]) -> List<Html> {
  var written = List<Html>()
  for index in indexes {
    drawn = sheet.features[index]
    style = sheet.style_of(index)
    data = mark_data(mark, drawn.marks, style)
    if data.is_empty() { continue }
    written.push(painted(MarkPath { mark, style, data, owner: :feature(index + 1, drawn) }))
  }

  written
}

// Returns the data of all those paths, as one path's.
fn joined_data(sheet: Sheet, mark: Mark, indexes: [Int]) -> Text {
  var data = ""
  for index in indexes {
    data.add(mark_data(mark, sheet.features[index].marks, sheet.style_of(index)))
  }

  data
}

fn mark_data(mark: Mark, marks: Marks, style: Style?) -> Text {
  match mark {
    :land => path_data(marks.land, ending: "Z")
    // With no group, the two kinds of coast look alike, and share a path.
    :coast if style is none => path_data(marks.coasts) + path_data(marks.coast_lines)
    :coast => path_data(marks.coasts)
    :coast_line => lines_data(marks.coast_lines, style)
    :route => lines_data(marks.routes, style)
    :place => places_data(marks.places, style)
  }
}

fn lines_data(runs: [List<Point>], style: Style?) -> Text {
  pen = style?.pen else return path_data(runs)
  path_data(untangle.for_pattern(runs, pen.width))
}

fn places_data(places: [Point], style: Style?) -> Text {
  symbol = style?.symbol else return path_data(places.map(point => [point]))
  places.map(point => "M{point.x} {point.y}{symbol.path}").join("")
}
