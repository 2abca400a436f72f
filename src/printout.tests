// Reads a written sheet back as a viewer would, so that tests can measure what's on the paper.
import html { Tag }
import random
import ./clip { Point }
import ./features { Feature }
import ./groups { Grouping }
import ./projection { Method }
import ./page { Paper, Spot }
import ./ranges
import ./samples
import ./sheet { Request, Sheet }
import ./sphere
import ./svg
import ./view { View }

pub data Element {
  tags: List<Tag>,  // Its own, and then those of the elements around it.
  text: Text = "",
}

pub data Printout { elements: List<Element> }

// A few shapes on any paper, on a map that's either given or fitted to them.
pub fn any_sheet(seed: Int, method: Method) -> Sheet {
  var rng = random.new(seed)
  near = samples.any_neighborhood(edit rng)
  given = List.filled_by(3, _ => samples.feature([samples.any_shape(edit rng, near)]))
  paper = Paper.all[rng.below(3)]
  samples.named_or_chosen_sheet(method, given, if rng.below(4) == 0 { none } else { near }, paper)
}

// Returns a sheet that's grouped by the features' values, as --by and any --breaks would do it, and
// its printout.
pub fn grouped(
  given: [Feature],
  request: Request,
  breaks: Str = "",
  field: Str = "zone",
) -> (Sheet, Printout) {
  found = groups.sort(given, Grouping { field, breaks: ranges.parse(breaks) })
  made = sheet.compose(given, Request { ..request, groups: found })
  paper = Printout(made)
  (made, paper)
}

pub fn Printout.new(made: Sheet) -> Printout { parse(svg.write(made)) }

pub fn parse(source: Str) -> Printout {
  var elements = List<Element>(), open = List<Int>()
  for token in html.tokens(source) {
    match token {
      :start(tag) => {
        var tags: List<Tag> = [tag]
        if open.last() is some(parent) { tags.extend(elements[parent].tags) }
        if not tag.is_self_closing { open.push(elements.size) }
        elements.push(Element { tags })
      }
      :end(name) => expect open.pop() is some(closed) and elements[closed].tags[0].name == name
      :text(text) => if open.last() is some(inner) { elements[inner].text.add(text) }
      :comment(_) => {}
    }
  }

  expect open.is_empty()
  Printout { elements }
}

// Returns the elements with this name that have this id, or are inside one that has.
pub fn Printout.find(self, id: Str, name: Str) -> List<Element> {
  @elements.filter(each => each.tags[0].name == name and each.tags.any(tag => tag.get("id") == id))
}

pub fn Printout.only(self, id: Str, name: Str) -> Element {
  [found] = @find(id, name) else panic("expected just one such element")
  found
}

// Returns the runs of all the paths in one of the map's layers.
pub fn Printout.layer(self, id: Str) -> List<List<Point>> {
  @find(id, "path").flat_map(path => path.runs(is_closed: id == "land"))
}

pub fn Printout.share_of_land(self) -> F64 {
  frame = @only("frame", "rect")
  area = @layer("land").map(ring => clip.signed_area(ring)).sum().abs()
  area / (frame.number("width") * frame.number("height"))
}

// Returns the fill of the land that's on top there.
pub fn Printout.fill_at(self, map: View, lon: F64, lat: F64) -> Text? {
  dot = map.locate(sphere.direction(lon, lat)) else panic("it's in view")
  top = try @find("land", "path")
    .last_where(path => samples.winding(path.runs(is_closed: true), dot) != 0)
  top.style("fill")
}

pub fn Printout.has_note(self, note: Str) -> Bool {
  @find("legend", "text").any(line => line.text == "{note}.")
}

pub fn Printout.grid_runs(self) -> List<List<Point>> { @only("grid", "path").runs() }

// Returns the key's heading, and then each entry's name and the kinds that it has samples of.
pub fn Printout.key_listing(self) -> List<Text> {
  var lines = List<Text>()
  for i, text in @find("key", "text") {
    kinds = @find("key-entry-{i}", "path")
      .filter_map(path => path.attribute("data-sample"))
      .filter(kind => kind != "coast")
    lines.push(if i == 0 { text.text } else { "{text.text}: {kinds.join(" ")}" })
  }

  lines
}

// Describes all that decides how a path looks, but not where it is.
pub fn Printout.look_of(self, path: Element) -> Text {
  var look = ["fill", "stroke", "stroke-width", "stroke-dasharray"]
    .map(name => path.style(name) else "")
    .join(" ")

  // A symbol's shape follows each move to a place.
  shapes = (path.attribute("d") else "").split('M').filter_map(move => move.cut('m').1)
  expect shapes.all(shape => shape == shapes[0])
  look.add(shapes.first() else "")

  at = @elements.find(path) else panic("it's on this paper")
  if @elements.get(at + 1) is some(core) and core.attribute("pointer-events") == "none" {
    expect core.attribute("d") == path.attribute("d")
    look.add(" core {core.width()} {core.style("stroke-dasharray") else ""}")
  }

  look
}

// Styles come from the nearest element that sets them.
pub fn Element.style(self, name: Str) -> Text? {
  @tags.first_where(tag => tag.get(name) is not none)?.get(name)
}

pub fn Element.attribute(self, name: Str) -> Str? { @tags[0].get(name) }

// A position that's left out is 0.
pub fn Element.number(self, name: Str) -> F64 { number_in(@attribute(name) else "0") }

pub fn Element.width(self) -> F64 { number_in(@style("stroke-width") else "1") }

pub fn Element.font_size(self) -> F64 {
  number_in(@style("font-size") else panic("expected a size"))
}

pub fn number_in(text: Str) -> F64 {
  text.replace(",", "").to_float() else panic("expected a number")
}

// Returns where a point of the element is on the page, after every transform around it.
pub fn Element.on_page(self, x: F64, y: F64) -> Spot {
  var spot = Spot { x, y }
  for tag in @tags {
    steps = (tag.get("transform") else "").split(')').filter(step => not step.is_blank())
    for step in reverse steps {
      (name, some(arguments)) = step.trim().cut('(') else panic("expected a transform")
      spot = match (name, arguments.words().map(word => number_in(word))) {
        ("translate", [right, down]) => Spot { x: spot.x + right, y: spot.y + down }
        ("rotate", [degrees]) => {
          (sine, cosine) = (degrees.to_radians().sin(), degrees.to_radians().cos())
          Spot { x: spot.x * cosine - spot.y * sine, y: spot.x * sine + spot.y * cosine }
        }
        else => panic("this reader doesn't know that transform")
      }
    }
  }

  spot
}

// A rectangle's top left, or the point of a text's baseline that it's anchored by.
pub fn Element.position(self) -> Spot { @on_page(@number("x"), @number("y")) }

// Returns the points of a path, with a list for each time that the pen is put down.
pub fn Element.runs(self, is_closed: Bool = false) -> List<List<Point>> {
  moves = (@attribute("d") else panic("expected a path")).split('M').list()
  expect moves[0] == ""
  moves[1..].map(move => {
    expect move.ends_with("Z") == is_closed
    expect move.contains("L") != move.ends_with("h0")  // A move alone would leave no mark.
    move.trim_suffix("Z").trim_suffix("h0").split('L').map(pair => {
      [x, y] = pair.words().map(word => number_in(word)) else panic("expected a point")
      @on_page(x, y).rounded()
    })
  })
}

// Returns how many dots of a path's length can't show its pattern. That's where the pen runs over
// another part of the path, or where 3 mm of it fold into much less.
pub fn Element.spoiled_length(self) -> Int {
  pace = 30
  walks = @runs().map(run => evenly_spaced(run, F64(pace)))
  width = @width()
  var spoiled = 0
  for walk_index, walk in walks {
    for i, spot in walk {
      var is_spoiled = walk.get(i + 10) is some(ahead) and spot.distance_to(ahead) < 255.0
      for other_index, other_walk in walks {
        for j, other in other_walk {
          is_apart = other_index != walk_index or (i - j).abs() > 10
          if is_apart and spot.distance_to(other) < width { is_spoiled = true }
        }
      }

      if is_spoiled { spoiled += pace }
    }
  }

  spoiled
}

pub fn evenly_spaced(run: [Point], pace: F64) -> List<Spot> {
  var spots: List<Spot> = [page.spot_at(run[0])]
  var next = pace
  for i in 1..run.size {
    (from, to) = (page.spot_at(run[i - 1]), page.spot_at(run[i]))
    length = from.distance_to(to)
    while next <= length {
      share = next / length
      spots.push(Spot { x: from.x + share * (to.x - from.x), y: from.y + share * (to.y - from.y) })
      next += pace
    }

    next -= length
  }

  spots
}

// Reads a distance such as "2,000 km".
pub fn meters_in(text: Str) -> F64 {
  match text.words().list() {
    [number, "m"] => number_in(number)
    [number, "km"] => 1000.0 * number_in(number)
    else => panic("expected a distance")
  }
}

// Reads an angle such as "28.5°N" or "122°25′W". South and west are negative.
pub fn degrees_in(text: Str) -> F64 {
  var degrees = 0.0, rest = text
  for (mark, share) in [("°", 1.0), ("′", 60.0), ("\u{2033}", 3600.0)] {
    (number, some(after)) = rest.cut_text(mark) else break
    degrees += number_in(number) / share
    rest = after
  }

  match rest {
    "N" | "E" => degrees
    "S" | "W" => -degrees
    "" if degrees == 0.0 or degrees == 180.0 => degrees
    else => panic("expected an angle")
  }
}
