// Writes a sheet as SVG, in which one unit is one dot. Styles are plain attributes, since word
// processors often ignore a style sheet when a picture is pasted in.
import markup
import ./clip { Point }
import ./drawing { Drawn, Marks }
import ./ellipses { Ellipse }
import ./lettering { Label }
import ./page { mm }
import ./place_labels
import ./scale { Bar }
import ./sheet { Sheet }

const ink = "#22303a"
const sea = "#e3f0f7"
const unknown_ground = "#f7f7f3"
const land = "#f2e8cb"
const grid_ink = "#86a0b0"
const grid_label_ink = "#3d5869"
const ellipse_ink = "#d97a1c"
const coast = "#5c5a4a"
const route = "#b3261e"

pub fn write(sheet: Sheet) -> Text {
  paper = sheet.view.page
  frame = sheet.view.frame
  globe = path_data(sheet.globe, ending: "Z")
  grid_lines = sheet.grid.meridians + sheet.grid.parallels

  // With no outlines, nothing says which parts are water.
  ground = if sheet.features.any(feature => not feature.marks.land.is_empty()) {
    sea
  } else {
    unknown_ground
  }

  document: Html = """
    <svg xmlns="http://www.w3.org/2000/svg" width="{F64(paper.width) / F64(mm)}mm" height="{F64(paper.height) / F64(mm)}mm" viewBox="0 0 {paper.width} {paper.height}" font-family="Helvetica, Arial, sans-serif" fill="{ink}" stroke-linejoin="round" stroke-linecap="round">
    <rect width="{paper.width}" height="{paper.height}" fill="white"/>
    <path id="globe" fill="{ground}" d="{globe}"/>
    <g id="land" fill="{land}">
    {layer(sheet.features, marks => path_data(marks.land, ending: "Z"))}</g>
    <path id="grid" fill="none" stroke="{grid_ink}" stroke-width="12" d="{path_data(grid_lines.flat_map(line => line.runs))}"/>
    <g id="coasts" fill="none" stroke="{coast}" stroke-width="22">
    {layer(sheet.features, marks => path_data(marks.coasts) + path_data(marks.coast_lines))}</g>
    <g id="ellipses" fill="{ellipse_ink}" fill-opacity="0.22" stroke="{ellipse_ink}" stroke-width="15">
    {sheet.ellipses.drawn.map(each => ellipse(each))}</g>
    <g id="routes" fill="none" stroke="{route}" stroke-width="45">
    {layer(sheet.features, marks => path_data(marks.routes))}</g>
    <g id="places" fill="none" stroke="{ink}" stroke-width="{2 * place_labels.dot_radius}">
    {layer(sheet.features, marks => path_data(marks.places.map(point => [point])))}</g>
    <path id="rim" fill="none" stroke="{ink}" stroke-width="20" d="{globe}"/>
    <rect id="frame" x="{frame.low.x}" y="{frame.low.y}" width="{frame.width()}" height="{frame.height()}" fill="none" stroke="{ink}" stroke-width="35"/>
    <g id="grid-labels" fill="{grid_label_ink}" text-anchor="middle">
    {sheet.grid_labels.map(label => lettered(label))}</g>
    <g id="place-labels" text-anchor="middle">
    {sheet.place_labels.labels.map(label => lettered(label))}</g>
    {heading(sheet)}{legend(sheet)}</svg>

    """
  document.xml()
}

// Has a path for each feature that draws anything in this layer, numbered as in the input.
fn layer(features: [Drawn], data_of: fn(Marks) -> Text) -> List<Html> {
  var paths = List<Html>()
  for index, feature in features {
    data = data_of(feature.marks)
    if data.is_empty() { continue }
    tooltip: Html = if feature.name.is_empty() { "" } else { "<title>{feature.name}</title>" }
    paths.push("""
      <path data-feature="{index + 1}" class="{feature.marks.fate().name}" d="{data}">{tooltip}</path>

      """)
  }

  paths
}

// A run of one point is drawn as a round dot.
fn path_data(runs: [List<Point>], ending: Str = "") -> Text {
  var data = ""
  for run in runs {
    for i, point in run {
      data.add("{if i == 0 { "M" } else { "L" }}{point.x} {point.y}")
    }

    data.add(if run.size == 1 { "h0" } else { ending })
  }

  data
}

// SVG turns clockwise.
fn ellipse(shape: Ellipse) -> Html {
  """
    <ellipse rx="{shape.long.to_fixed(1)}" ry="{shape.short.to_fixed(1)}" transform="translate({shape.center.x} {shape.center.y}) rotate({(-shape.angle).to_fixed(1)})"/>

    """
}

// A white copy behind the letters keeps them clear of the lines that they cross.
fn lettered(label: Label) -> Html {
  baseline = label.center.y + label.size * 35 / 100
  """
    <g transform="translate({label.center.x} {baseline})" font-size="{label.size}"><text aria-hidden="true" stroke="white" stroke-opacity="0.85" stroke-width="70">{label.text}</text><text>{label.text}</text></g>

    """
}

const title_size = 650

fn heading(sheet: Sheet) -> Html {
  if sheet.title.is_empty() { return "" }

  // A long title is set smaller, to fit between the margins.
  size = min(
    title_size,
    title_size * sheet.view.page.room().width() / lettering.text_width(sheet.title, title_size),
  )
  """
    <text id="title" x="{sheet.view.page.width / 2}" y="{sheet.view.frame.low.y - 9 * mm}" text-anchor="middle" font-size="{size}" font-weight="bold">{sheet.title}</text>

    """
}

const legend_width = 160 * mm

fn legend(sheet: Sheet) -> Html {
  left = min(sheet.view.frame.low.x, (sheet.view.page.width - legend_width) / 2)
  top = sheet.view.frame.high.y
  notes = [scale.note(sheet.view), sheet.projection_note(), sheet.tally.summary()]
  var lines = List<Html>()
  for i, note in notes {
    lines.push("""
      <text x="{left}" y="{top + 22 * mm + i * 450}">{note}.</text>

      """)
  }

  bar = scale_bar(scale.bar(sheet.view), Point { x: left, y: top + 14 * mm })
  """
    <g id="legend" font-size="290">
    {bar}{ellipse_key(sheet, Point { x: left + 88 * mm, y: top + 14 * mm })}{lines}</g>

    """
}

fn scale_bar(bar: Bar, corner: Point) -> Html {
  var blocks = List<Html>()
  for part in 0..bar.parts {
    left = bar.length * part / bar.parts
    right = bar.length * (part + 1) / bar.parts
    color = if part % 2 == 0 { ink } else { "white" }
    blocks.push("""
      <rect x="{left}" width="{right - left}" height="160" fill="{color}" stroke="{ink}" stroke-width="15"/>
      """)
  }

  """
    <g id="scale-bar" transform="translate({corner.x} {corner.y})" text-anchor="middle">{blocks}<text y="-110">0</text><text x="{bar.length}" y="-110">{scale.distance_name(bar.meters)}</text></g>

    """
}

fn ellipse_key(sheet: Sheet, center: Point) -> Html {
  radius = scale.to_dots(sheet.view, sheet.ellipses.meters)
  """
    <g id="ellipse-key" transform="translate({center.x} {center.y})"><circle r="{radius.to_fixed(1)}" fill="{ellipse_ink}" fill-opacity="0.22" stroke="{ellipse_ink}" stroke-width="15"/><text x="600" y="-90">The ellipses show how the map stretches</text><text x="600" y="290">this circle, {scale.distance_name(sheet.ellipses.meters)} in radius.</text></g>

    """
}
