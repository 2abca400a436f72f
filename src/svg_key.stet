// Writes the key. Its samples are painted by the same code as the map's marks.
part of svg

fn map_key(sheet: Sheet) -> Html {
  listed = sheet.grouped?.key else return ""
  area = sheet.view.key_area else panic("a map with groups has room for a key")
  layout = key_layout.arrange(listed, area)
  var entries = List<Html>()
  for i, entry in layout.entries { entries.push(key_entry(i + 1, entry)) }
  """
    <g id="key" transform="translate({area.low.x} {area.low.y})">
    <text y="{layout.heading.baseline}" font-size="{layout.heading.size}" font-weight="bold">{layout.heading.text}</text>
    {entries}</g>

    """
}

fn key_entry(number: Int, entry: PlacedEntry) -> Html {
  PlacedEntry { start, tabs, name, .. } = entry
  slant = if entry.style is none { "italic" } else { "normal" }
  """
    <g id="key-entry-{number}" transform="translate({start.x} {start.y})">{samples(entry)}<text x="{tabs.name}" y="{name.baseline}" font-size="{name.size}" font-style="{slant}">{name.text}</text></g>

    """
}

fn samples(entry: PlacedEntry) -> List<Html> {
  PlacedEntry { style, samples: kinds, tabs, .. } = entry
  var drawn = List<Html>()
  if kinds.land {
    box = "M0 -215H{land_sample_width}V215H0Z"
    drawn.extend([sample(:land, box, style), sample(:coast, box, style)])
  }

  // A group has one line for both kinds.
  has_two_lines = style is none and kinds.route and kinds.coast_line
  offset = if has_two_lines { mm } else { 0 }
  if kinds.route {
    drawn.push(sample(:route, "M{tabs.line} {-offset}h{line_sample_width}", style))
  }

  if kinds.coast_line and (has_two_lines or not kinds.route) {
    drawn.push(sample(:coast_line, "M{tabs.line} {offset}h{line_sample_width}", style))
  }

  if kinds.place {
    spot = places_data([Point { x: tabs.place + styles.symbol_reach, y: 0 }], style)
    drawn.push(sample(:place, spot, style))
  }

  drawn
}

fn sample(mark: Mark, data: Str, style: Style?) -> Html {
  in_plain_look(mark, painted(MarkPath { mark, style, data, owner: :sample }))
}
