// Sets a sheet's text as a viewer with Arial would, so that tests can see where its ink is.
import random
import unicode
import ./clip { Point, Rect }
import ./lettering
import ./page
import ./printout { Element, Printout }
import ./styles

// In thousandths of the font's size. `ink` is from the letter's start on the baseline, with y up.
data Glyph { width: Int, bold_width: Int, ink: Rect }

const measures: [u8] = embed "../test/arial.txt"
const glyphs: Map<Char, Glyph> = read_glyphs()

fn read_glyphs() -> Map<Char, Glyph> {
  var found = Map<Char, Glyph>()
  for line in measures.utf8_lossy().lines()[2..] {
    char = line.char_list()[0]
    [width, bold_width, left, bottom, right, top] =
      line[char.utf8_size()..].words().filter_map(word => word.to_int()) else panic("six numbers")
    ink = Rect { low: Point { x: left, y: bottom }, high: Point { x: right, y: top } }
    found[char] = Glyph { width, bold_width, ink }
  }

  found
}

// Every character that was measured, but the space.
pub fn characters() -> List<Char> { glyphs.keys()[1..] }

// A few neighboring characters, so that the errors in their widths don't cancel out.
pub fn any_word(edit rng: random.Rng, length: Int) -> Text {
  all = characters()
  variety = [1, 3, 30][rng.below(3)]
  first = rng.below(all.size - variety + 1)
  word = List.filled_by(length, _ => "{all[first + rng.below(variety)]}").join("")
  if rng.below(4) == 0 { unicode.nfd(word) } else { word }
}

// Returns the smallest rectangle around a text's letters.
pub fn ink_of(text: Element) -> Rect {
  var ink = Rect { low: Point { x: 0, y: 0 }, high: Point { x: 0, y: 0 } }, width = 0
  for char in unicode.nfc(text.text).chars {
    glyph = glyphs.get(char) else panic("that character wasn't measured")
    extra = if text.style("font-weight") == "bold" { glyph.bold_width - glyph.width } else { 0 }
    ink.low.x = min(ink.low.x, width + glyph.ink.low.x)
    ink.high.x = max(ink.high.x, width + glyph.ink.high.x + extra)
    ink.low.y = min(ink.low.y, glyph.ink.low.y)
    ink.high.y = max(ink.high.y, glyph.ink.high.y)
    width += glyph.width + extra
  }

  start = match text.style("text-anchor") else "start" {
    "middle" => -width / 2
    "end" => -width
    else => 0
  }

  scale = text.font_size() / 1000.0
  (x, y) = (text.number("x") + F64(start) * scale, text.number("y"))
  Rect {
    low: text.on_page(x + F64(ink.low.x) * scale, y - F64(ink.high.y) * scale).rounded(),
    high: text.on_page(x + F64(ink.high.x) * scale, y - F64(ink.low.y) * scale).rounded(),
  }
}

// Returns a text's ink, grown to the height of its line, which reaches a little below the baseline.
pub fn line_of(text: Element) -> Rect {
  var line = ink_of(text)
  baseline = text.position().rounded().y
  line.low.y = min(line.low.y, baseline - page.nearest(text.font_size()))
  line.high.y = max(line.high.y, baseline + page.nearest(text.font_size() / 4.0))
  line
}

// In dots. It's 0 if they touch.
pub fn distance_between(a: Rect, b: Rect) -> F64 {
  across = max(max(a.low.x - b.high.x, b.low.x - a.high.x), 0)
  down = max(max(a.low.y - b.high.y, b.low.y - a.high.y), 0)
  F64(across).hypot(F64(down))
}

// Returns a square around each dot and symbol in these paths.
pub fn places_in(paths: [Element]) -> List<Rect> {
  var squares = List<Rect>()
  for path in paths {
    for move in (path.attribute("d") else "").split('M').list()[1..] {
      (position, symbol) = move.trim_suffix("h0").cut('m')
      [x, y] = position.words().map(word => printout.number_in(word)) else panic("a point")
      reach = if symbol is none { page.nearest(path.width() / 2.0) } else { styles.symbol_reach }
      squares.push(lettering.around(path.on_page(x, y).rounded(), reach, reach))
    }
  }

  squares
}

// No name, or the white behind it, touches a place or another name, and each is beside a place.
pub fn expect_clear_names(paper: Printout) {
  places = places_in(paper.find("places", "path"))
  halos = paper.find("place-labels", "text").filter(text => text.attribute("stroke") == "white")
  names = halos.map(text => ink_of(text))
  for i, name in names {
    white = halos[i].width() / 2.0
    expect (places + names[..i]).all(other => distance_between(name, other) > white)

    // A name that's only a comma has no ink in the middle of its line.
    var line = copy name
    line.low.y = min(line.low.y, halos[i].position().rounded().y - 150)
    expect places.any(place => distance_between(line, place) < 400.0)
  }
}

pub fn expect_title_on_paper(paper: Printout) {
  width =
    100.0 * printout.number_in(paper.elements[0].attribute("width")?.trim_suffix("mm") else "")
  title = ink_of(paper.only("title", "text"))
  margin = 10 * page.mm  // A printer can't reach the edge.
  expect title.low.x >= margin and title.high.x <= page.nearest(width) - margin
  expect title.low.y >= margin / 2 and title.width() > 0
}

// A rectangle around a sample in the key, and how far short of its ends the ink may stop.
fn sample_bounds(path: Element) -> (Rect, F64) {
  if path.attribute("data-sample") == "place" {
    return (places_in([path])[0], 60.0)  // A square is smaller than the largest symbol.
  }

  data = path.attribute("d") else panic("expected a path")
  numbers = data.split_in(ascii_set("MHVZh ")).filter_map(part => part.to_float())
  (left, top, right, bottom, shortfall) = match numbers {
    [x, y, length] => (x, y, x + length, y, 100.0 + path.width() / 2.0)  // It may end in a gap.
    [x, y, far_x, far_y, _] => (x, y, far_x, far_y, 0.0)
    else => panic("expected a line or a box")
  }

  edge = if path.attribute("data-sample") == "land" { 0.0 } else { path.width() / 2.0 }
  bounds = Rect {
    low: path.on_page(left - edge, top - edge).rounded(),
    high: path.on_page(right + edge, bottom + edge).rounded(),
  }

  (bounds, shortfall)
}

// In its row, each name is at most half as far from its own nearest sample as from any other's.
pub fn expect_names_by_own_samples(paper: Printout) {
  names = paper.find("key", "text")[1..].map(text => (text.on_page(0.0, 0.0).y, ink_of(text)))
  samples = List.filled_by(names.size, i => {
    paper.find("key-entry-{i + 1}", "path")
      .filter(path => path.attribute("data-sample") is not none)
      .map(path => sample_bounds(path))
  })

  for i, (row, name) in names {
    own = samples[i].map(((bounds, shortfall)) => gap_across(name, bounds) + shortfall).min()
      else panic("an entry has a sample")
    for other, (other_row, _) in names {
      if other_row != row { continue }
      for (bounds, _) in samples[other] {
        expect gap_across(name, bounds) > if other == i { 0.0 } else { 2.0 * own }
      }
    }
  }
}

fn gap_across(a: Rect, b: Rect) -> F64 { F64(max(a.low.x - b.high.x, b.low.x - a.high.x)) }
