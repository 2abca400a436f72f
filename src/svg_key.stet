// Writes the key. Its samples are painted by the same code as the map's marks.
part of svg

const key_heading_height = 6 * mm
const row_height = 550
const key_heading_size = 330
const entry_size = 290

const land_sample_width = 10 * mm
const line_sample_width = 14 * mm
const sample_gap = 250

// This is over twice as far as a name can be from the ink of its own sample.
const column_gap = 9 * mm

// How far along an entry each of its parts starts. It leaves no room for a kind that it lacks.
data Tabs { line: Int, place: Int, name: Int }

fn tabs_for(kinds: Kinds) -> Tabs {
  line = if kinds.land { land_sample_width + sample_gap } else { 0 }
  place = line + if kinds.has_line() { line_sample_width + sample_gap } else { 0 }
  Tabs {
    line,
    place,
    name: place + if kinds.place { 2 * styles.symbol_reach + sample_gap } else { 0 },
  }
}

// The entries run down each column, in as few columns as will hold them. The names line up, and
// each entry's samples stand right against its name.
fn map_key(sheet: Sheet) -> Html {
  Key { heading: field, entries, .. } = sheet.grouped?.key else return ""
  area = sheet.view.key_area else panic("a map with groups has room for a key")
  sample_room = entries.map(entry => tabs_for(entry.samples).name).max() else 0
  columns = max(entries.size.ceil_div((area.height() - key_heading_height) / row_height), 1)
  rows = entries.size.ceil_div(columns)
  names = entries.map(entry => lettering.cleaned(entry.name))
  widest = names.map(name => lettering.text_width(name, entry_size)).max() else 0
  name_room = min(widest, (area.width() + column_gap) / columns - column_gap - sample_room)

  var lines = List<Html>()
  for i, entry in entries {
    tabs = tabs_for(entry.samples)
    x = i / rows * (sample_room + name_room + column_gap) + sample_room - tabs.name
    y = key_heading_height + i % rows * row_height + row_height / 2
    slant = if entry.style is none { "italic" } else { "normal" }
    lines.push("""
      <g id="key-entry-{i + 1}" transform="translate({x} {y})">{samples(entry, tabs)}<text x="{tabs.name}" y="{lettering.baseline_below_middle(entry_size)}" font-size="{size_to_fit(names[i], entry_size, name_room)}" font-style="{slant}">{names[i]}</text></g>

      """)
  }

  title = lettering.cleaned(field)
  """
    <g id="key" transform="translate({area.low.x} {area.low.y})">
    <text y="{key_heading_size + 70}" font-size="{size_to_fit(title, key_heading_size, area.width(), :bold)}" font-weight="bold">{title}</text>
    {lines}</g>

    """
}

fn samples(entry: Entry, tabs: Tabs) -> List<Html> {
  Entry { style, samples: kinds, .. } = entry
  var drawn = List<Html>()
  if kinds.land {
    box = "M0 -215H{land_sample_width}V215H0Z"
    drawn.extend([sample(:land, box, style), sample(:coast, box, style)])
  }

  // A group has one line for both kinds.
  has_two_lines = style is none and kinds.route and kinds.coast_line
  offset = if has_two_lines { mm } else { 0 }
  if kinds.route {
    drawn.push(sample(:route, "M{tabs.line} {-offset}h{line_sample_width}", style))
  }

  if kinds.coast_line and (has_two_lines or not kinds.route) {
    drawn.push(sample(:coast_line, "M{tabs.line} {offset}h{line_sample_width}", style))
  }

  if kinds.place {
    spot = places_data([Point { x: tabs.place + styles.symbol_reach, y: 0 }], style)
    drawn.push(sample(:place, spot, style))
  }

  drawn
}

fn sample(mark: Mark, data: Str, style: Style?) -> Html {
  in_plain_look(mark, painted(MarkPath { mark, style, data, owner: :sample }))
}
