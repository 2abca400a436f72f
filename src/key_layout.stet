// Works out where each part of the key goes. Sizes are in dots.
import ./clip { Point, Rect }
import ./key { Entry, Key, Kinds }
import ./lettering { size_to_fit }
import ./page { mm }
import ./styles { Style }

const heading_height = 6 * mm
const row_height = 550
const heading_size = 330
const entry_size = 290

pub const land_sample_width = 10 * mm
pub const line_sample_width = 14 * mm
const sample_gap = 250

// This is over twice as far as a name can be from the ink of its own sample.
const column_gap = 9 * mm

// Positions are from the top left of the key's area.
pub data Layout { heading: Caption, entries: List<PlacedEntry> }

// `size` is the font's, which is smaller for a long text.
pub data Caption { text: Text, size: F64, baseline: Int }

// `start` is the middle of the entry's left end, and its tabs and its name's baseline are from
// there.
pub data PlacedEntry { start: Point, tabs: Tabs, name: Caption, style: Style?, samples: Kinds }

// How far along an entry each of its parts starts. It leaves no room for a kind that it lacks.
pub data Tabs { line: Int, place: Int, name: Int }

fn tabs_for(kinds: Kinds) -> Tabs {
  line = if kinds.land { land_sample_width + sample_gap } else { 0 }
  place = line + if kinds.has_line() { line_sample_width + sample_gap } else { 0 }
  Tabs {
    line,
    place,
    name: place + if kinds.place { 2 * styles.symbol_reach + sample_gap } else { 0 },
  }
}

pub fn arrange(listed: Key, area: Rect) -> Layout {
  text = lettering.cleaned(listed.heading)
  size = size_to_fit(text, heading_size, area.width(), :bold)
  Layout {
    heading: Caption { text, size, baseline: heading_size + 70 },
    entries: in_columns(listed.entries, area),
  }
}

// The entries run down each column, in as few columns as will hold them. The names line up, and
// each entry's samples stand right against its name.
fn in_columns(entries: [Entry], area: Rect) -> List<PlacedEntry> {
  sample_room = entries.map(entry => tabs_for(entry.samples).name).max() else 0
  columns = max(entries.size.ceil_div((area.height() - heading_height) / row_height), 1)
  rows = entries.size.ceil_div(columns)
  names = entries.map(entry => lettering.cleaned(entry.name))
  widest = names.map(name => lettering.text_width(name, entry_size)).max() else 0
  name_room = min(widest, (area.width() + column_gap) / columns - column_gap - sample_room)

  var placed = List<PlacedEntry>()
  for i, entry in entries {
    tabs = tabs_for(entry.samples)
    start = Point {
      x: i / rows * (sample_room + name_room + column_gap) + sample_room - tabs.name,
      y: heading_height + i % rows * row_height + row_height / 2,
    }

    name = Caption {
      text: names[i],
      size: size_to_fit(names[i], entry_size, name_room),
      baseline: lettering.baseline_below_middle(entry_size),
    }

    placed.push(PlacedEntry { start, tabs, name, style: entry.style, samples: entry.samples })
  }

  placed
}
