// The mapsheet command. Only this file reads or writes anything.
import cli
import io
import system
import ./choice
import ./features { Feature }
import ./geojson
import ./groups { Grouping, Groups }
import ./key
import ./lettering { cleaned }
import ./page { Paper }
import ./places_csv
import ./projection { Keep, Method }
import ./ranges
import ./region
import ./sheet { Grouped, Request, Sheet }
import ./styles
import ./svg
import ./tally { Tally }

// Draws the outlines, routes and places in GeoJSON and CSV files as a map sheet in SVG.
data Options {
  files: Files,         // GeoJSON, places in a .csv file, or - for GeoJSON on standard input
  keep: Keep?,          // what has to be true on the map, needed unless you name a projection
  projection: Method?,  // use this in place of the automatic choice
  region: Text?,        // the degrees to show, or "world" (default: fit the features)
  by: Text?,            // shade the map by this GeoJSON property or CSV column, with a key
  breaks: Text?,        // group by ranges that start at these rising numbers
  title: Text = "",     // a heading for the sheet
  paper: Paper = :a4,   // the size of the page
  out: cli.File?,       // where to save the SVG (default: print it)
  list: Bool,           // also report what became of each feature
}

type Files = List<cli.FileOrDash> where it.size > 0

Options is cli.Cli {
  files as "FILE",
  keep as "-k --keep",
  projection as "--projection",
  region as "-r --region W,S,E,N",
  by as "--by FIELD",
  breaks as "--breaks N,N",
  title as "-t --title",
  paper as "--paper",
  out as "-o --out"
}

type Failure = bad_data(Text) | cannot_start(Text) | output_lost(Text)

fn keep_from(options: Options) -> Keep {
  method = options.projection else {
    return options.keep
      else fail Failure.cannot_start("--projection or --keep is needed (see --help)")
  }

  if options.keep is some(keep) and keep != method.keeps {
    fail Failure.cannot_start(
      "the {method.title} projection is for {method.keeps.description}, so it can't --keep {keep.name}"
    )
  }

  method.keeps
}

fn request_from(options: Options) -> Request {
  claim if succeeds and options.keep is some(keep) { result.keep == keep }
  claim if succeeds { result.method == options.projection }

  var request = Request {
    keep: keep_from(options),
    method: options.projection,
    paper: options.paper,
    title: options.title,
  }

  if options.region is some(edges) {
    request.region = region.parse(edges)
    if request.region is none {
      fail Failure.cannot_start(
        "--region has to be \"world\", or west,south,east,north in degrees, as in -10,35,40,70"
      )
    }
  }

  request
}

fn grouping_from(options: Options) -> Grouping? {
  typed = options.breaks else return options.by.map(field => Grouping { field })
  field = options.by else fail Failure.cannot_start("--breaks needs --by")
  breaks = ranges.parse(typed)
    else fail Failure.cannot_start("--breaks has to be one to six rising numbers, as in 10,50")
  Grouping { field, breaks }
}

fn read_features(file: cli.FileOrDash, options: Options) -> List<Feature> {
  source = read_source(file, options.out) catch io.Error(e) { fail Failure.cannot_start("{e}") }
  if file.text().lower_ascii().ends_with(".csv") {
    text = source.utf8() else fail Failure.bad_data("{file.text()}: has to be saved as UTF-8")
    return places_csv.read(text, options.by) catch e { fail Failure.bad_data("{file.text()}: {e}") }
  }

  geojson.read(source, options.by) catch e { fail Failure.bad_data("{file.text()}: {e}") }
}

fn read_source(file: cli.FileOrDash, out: cli.File?) -> List<u8> {
  if file.path() is some(path) {
    refuse_to_overwrite(file, io.stat(path), out)
    return io.reader(path).read_all()
  }

  // Standard input is a file too, after `< FILE`.
  redirected = io.open_stdin() else return io.read_stdin()
  refuse_to_overwrite(file, redirected.stat(), out)
  redirected.read_all()
}

fn refuse_to_overwrite(file: cli.FileOrDash, stat: system.Stat?, out: cli.File?) {
  input = stat else return
  if out is some(named) and io.stat(named.path()) is some(output) and output.is_same_file(input) {
    fail Failure.cannot_start("--out would overwrite the input {file.text()}")
  }
}

// `file_of` finds the file that a feature came from.
fn sort_into_groups(features: [Feature], grouping: Grouping, file_of: fn(Int) -> Text) -> Groups {
  groups.sort(features, grouping) catch refusal {
    fail match refusal {
      :no_values => Failure.cannot_start("no feature has a value for \"{grouping.field}\"")
      :not_a_number(feature, value) =>
        Failure.bad_data("{file_of(feature)}: {grouping.field}: \"{value}\" isn't a number")
    }
  }
}

fn report(sheet: Sheet, lists_features: Bool) -> Text {
  var lines = List<Text>()
  if lists_features {
    for index, feature in sheet.features {
      var line = "{index + 1}\t{feature.marks.fate().description}\t{cleaned(feature.name)}"
      if sheet.grouped?.groups is some(found) {
        line.add("\t")
        if found.of_feature[index] is some(group) { line.add(cleaned(found.names[group])) }
      }

      lines.push(line)
    }
  }

  lines.extend([sheet.projection_note(), sheet.tally.summary()])
  if sheet.grouped is some(grouped) { lines.extend(group_totals(grouped)) }
  if sheet.place_labels.left_off > 0 {
    lines.push("No room for {sheet.place_labels.left_off.with_noun("place name", "place names")}")
  }

  lines.join("\n")
}

fn group_totals(grouped: Grouped) -> List<Text> {
  var lines = List<Text>()
  for group, name in grouped.groups.names {
    lines.push("Group \"{cleaned(name)}\": {grouped.counts.of_group[group].summary()}")
  }

  ungrouped = grouped.counts.ungrouped
  if ungrouped != Tally {} { lines.push("No group: {ungrouped.summary()}") }
  lines
}

fn run(options: Options) {
  var request = request_from(options)
  grouping = grouping_from(options)
  var features = List<Feature>(), origins = List<Int>()
  for i, file in options.files {
    features.append(read_features(file, options))
    origins.grow_to(features.size, i)
  }

  if grouping is some(wanted) {
    request.groups = sort_into_groups(features, wanted, i => "{options.files[origins[i]].text()}")
  }

  composed = sheet.compose(features, request) catch e {
    fail Failure.cannot_start(match e {
      choice.Unsuitable { method, misfit } =>
        "the {method.title} projection doesn't suit this region, which {misfit.description}"
      key.TooManyGroups { in_view } =>
        "too many groups: {in_view.with_commas()} are in view, and a key holds {styles.most_groups}"
    })
  }

  picture = svg.write(composed)
  io.save_or_print(options.out?.path(), add => add(picture)) catch e {
    fail Failure.output_lost("{e}")
  }

  io.print_error(report(composed, options.list))
}

fn main() -> u8 {
  options = cli.read<Options>("mapsheet") catch e { return cli.report(e) }
  run(options) catch failure {
    (exit_code, message) = match failure {
      :bad_data(message) => (u8(1), message)
      :cannot_start(message) => (u8(2), message)
      :output_lost(message) => (u8(3), message)
    }

    return io.report(exit_code, "mapsheet: {system.unquoted_line(message)}")
  }

  0
}
