// Writes a sheet as SVG, in which one unit is one dot. Styles are plain attributes, since word
// processors often ignore a style sheet when a picture is pasted in.
part svg_marks, svg_groups, svg_key

import markup
import ./clip { Point }
import ./drawing { Drawn, Marks }
import ./ellipses { Ellipse }
import ./key_layout { PlacedEntry, land_sample_width, line_sample_width }
import ./lettering { Label, size_to_fit }
import ./page { mm }
import ./place_labels
import ./scale { Bar }
import ./sheet { Sheet }
import ./styles { Style }
import ./untangle

const ink = "#22303a"
const sea = "#e3f0f7"
const unknown_ground = "#f7f7f3"
const grid_label_ink = "#3d5869"
const ellipse_ink = "#d97a1c"

const grid_width = 12

// What's drawn over hatching has to be bolder. The ellipses lose their tint there, since it would
// make one group's fill look like another's. The text's edge is the white around a label's letters.
table Backdrop | grid_ink: Str | ellipse_width: Int | ellipse_tint: F64 | text_edge_width: Int
    | text_edge_opacity: F64 {
  flat    | "#86a0b0" | 15 | 0.22 | 70  | 0.85
  hatched | "#4f6b7c" | 30 | 0.0  | 110 | 1.0
}

pub fn write(sheet: Sheet) -> Text {
  paper = sheet.view.page
  frame = sheet.view.frame
  globe = path_data(sheet.globe, ending: "Z")
  grid = path_data((sheet.grid.meridians + sheet.grid.parallels).flat_map(line => line.runs))
  features = parted(sheet)
  Parted { in_order, plain, grouped } = features
  shaded_land = joined_data(sheet, :land, grouped)
  backdrop: Backdrop = if shaded_land.is_empty() { :flat } else { :hatched }
  coasts = paths(sheet, :coast, plain + grouped) + paths(sheet, :coast_line, grouped)

  // With no outlines, nothing says which parts are water.
  ground = if sheet.features.any(feature => not feature.marks.land.is_empty()) {
    sea
  } else {
    unknown_ground
  }

  document: Html = """
    <svg xmlns="http://www.w3.org/2000/svg" width="{F64(paper.width) / F64(mm)}mm" height="{F64(paper.height) / F64(mm)}mm" viewBox="0 0 {paper.width} {paper.height}" font-family="Helvetica, Arial, sans-serif" fill="{ink}" stroke-linejoin="round" stroke-linecap="round">
    {patterns(sheet)}<rect width="{paper.width}" height="{paper.height}" fill="white"/>
    <path id="globe" fill="{ground}" d="{globe}"/>
    {layer("land", :land, paths(sheet, :land, plain + grouped))}
    {halos(sheet, features, shaded_land, grid)}<path id="grid" fill="none" stroke="{backdrop.grid_ink}" stroke-width="{grid_width}" d="{grid}"/>
    {layer("coasts", :coast, coasts)}
    <g id="ellipses" fill="{ellipse_ink}" fill-opacity="{backdrop.ellipse_tint}" stroke="{ellipse_ink}" stroke-width="{backdrop.ellipse_width}">
    {sheet.ellipses.drawn.map(each => ellipse(each))}</g>
    {layer("routes", :route, paths(sheet, :route, in_order))}
    {layer("places", :place, paths(sheet, :place, in_order))}
    <path id="rim" fill="none" stroke="{ink}" stroke-width="20" d="{globe}"/>
    <rect id="frame" x="{frame.low.x}" y="{frame.low.y}" width="{frame.width()}" height="{frame.height()}" fill="none" stroke="{ink}" stroke-width="35"/>
    <g id="grid-labels" fill="{grid_label_ink}">
    {sheet.grid_labels.map(label => lettered(label, backdrop))}</g>
    <g id="place-labels">
    {sheet.place_labels.labels.map(label => lettered(label, backdrop))}</g>
    {heading(sheet)}{legend(sheet, backdrop)}{map_key(sheet)}</svg>

    """
  document.xml()
}

// A run of one point is drawn as a round dot.
fn path_data(runs: [List<Point>], ending: Str = "") -> Text {
  var data = ""
  for run in runs {
    for i, point in run {
      data.add("{if i == 0 { "M" } else { "L" }}{point.x} {point.y}")
    }

    data.add(if run.size == 1 { "h0" } else { ending })
  }

  data
}

// SVG turns clockwise.
fn ellipse(shape: Ellipse) -> Html {
  """
    <ellipse rx="{shape.long.to_fixed(1)}" ry="{shape.short.to_fixed(1)}" transform="translate({shape.center.x} {shape.center.y}) rotate({(-shape.angle).to_fixed(1)})"/>

    """
}

// A white copy behind the letters keeps them clear of the lines that they cross.
fn lettered(label: Label, backdrop: Backdrop) -> Html {
  baseline = label.center.y + lettering.baseline_below_middle(label.size)
  """
    <g transform="translate({label.anchor_x()} {baseline})" font-size="{label.size}" text-anchor="{label.anchor.name}"><text aria-hidden="true" stroke="white" stroke-opacity="{backdrop.text_edge_opacity}" stroke-width="{backdrop.text_edge_width}">{label.text}</text><text>{label.text}</text></g>

    """
}

const title_size = 650

fn heading(sheet: Sheet) -> Html {
  if sheet.title.is_empty() { return "" }

  // A long title is set smaller, to fit between the margins.
  size = size_to_fit(sheet.title, title_size, sheet.view.page.room().width(), :bold)
  """
    <text id="title" x="{sheet.view.page.width / 2}" y="{sheet.view.frame.low.y - 9 * mm}" text-anchor="middle" font-size="{size}" font-weight="bold">{sheet.title}</text>

    """
}

fn legend(sheet: Sheet, backdrop: Backdrop) -> Html {
  left = sheet.view.page.legend_left(sheet.view.frame)
  top = sheet.view.frame.high.y
  notes = [scale.note(sheet.view), sheet.projection_note(), sheet.tally.summary()]
  var lines = List<Html>()
  for i, note in notes {
    lines.push("""
      <text x="{left}" y="{top + 22 * mm + i * 450}">{note}.</text>

      """)
  }

  bar = scale_bar(scale.bar(sheet.view), Point { x: left, y: top + 14 * mm })
  """
    <g id="legend" font-size="290">
    {bar}{ellipse_key(sheet, Point { x: left + 88 * mm, y: top + 14 * mm }, backdrop)}{lines}</g>

    """
}

fn scale_bar(bar: Bar, corner: Point) -> Html {
  var blocks = List<Html>()
  for part in 0..bar.parts {
    left = bar.length * part / bar.parts
    right = bar.length * (part + 1) / bar.parts
    color = if part % 2 == 0 { ink } else { "white" }
    blocks.push("""
      <rect x="{left}" width="{right - left}" height="160" fill="{color}" stroke="{ink}" stroke-width="15"/>
      """)
  }

  """
    <g id="scale-bar" transform="translate({corner.x} {corner.y})" text-anchor="middle">{blocks}<text y="-110">0</text><text x="{bar.length}" y="-110">{scale.distance_name(bar.meters)}</text></g>

    """
}

fn ellipse_key(sheet: Sheet, center: Point, backdrop: Backdrop) -> Html {
  radius = scale.to_dots(sheet.view, sheet.ellipses.meters)
  """
    <g id="ellipse-key" transform="translate({center.x} {center.y})"><circle r="{radius.to_fixed(1)}" fill="{ellipse_ink}" fill-opacity="{backdrop.ellipse_tint}" stroke="{ellipse_ink}" stroke-width="{backdrop.ellipse_width}"/><text x="600" y="-90">The ellipses show how the map stretches</text><text x="600" y="290">this circle, {scale.distance_name(sheet.ellipses.meters)} in radius.</text></g>

    """
}
