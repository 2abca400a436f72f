// Writes each place's name by its dot, where there's room. Earlier features get first choice.
import ./clip { Point, Rect }
import ./drawing { Drawn }
import ./lettering { Label, Space }
import ./page { Page }
import ./styles

pub const dot_radius = 80

const size = 300
const gap = 100

// These leave room for the white behind a name's letters too.
const dot_room = dot_radius + 30
const symbol_room = styles.symbol_reach + 70

// The sides to try, best first. y is down.
const headings: List<(F64, F64)> = [
  (1.0, 0.0),
  (-1.0, 0.0),
  (0.0, -1.0),
  (0.0, 1.0),
  (1.0, -1.0),
  (1.0, 1.0),
  (-1.0, -1.0),
  (-1.0, 1.0),
]

pub data PlaceLabels { labels: List<Label> = [], left_off: Int = 0 }

// `has_symbols` says whether the feature at an index has a group's symbols in place of dots.
pub fn place(
  paper: Page,
  frame: Rect,
  features: [Drawn],
  has_symbols: fn(Int) -> Bool,
  edit space: Space,
) -> PlaceLabels {
  radii = List.filled_by(features.size, i => if has_symbols(i) { symbol_room } else { dot_room })

  for i, feature in features {
    for dot in feature.marks.places { space.reserve(lettering.around(dot, radii[i], radii[i])) }
  }

  routes = under_routes(paper, features)
  var named = PlaceLabels {}
  for i, feature in features {
    if feature.name.is_blank() { continue }
    dot = feature.marks.places.first() else continue
    name = Label(feature.name, dot, size)
    choices = headings
      .map(heading => beside(name, heading, radii[i]))
      .filter(label => frame.has(label.center))

    // A name goes across a route only if no other side has room.
    match space.place(choices.filter(label => routes.is_free(label.bounds())) + choices) {
      some(label) => named.labels.push(label)
      none => named.left_off += 1
    }
  }

  named
}

// A name is anchored by the end that's nearer its place, so in no font can it grow over it.
fn beside(name: Label, heading: (F64, F64), radius: Int) -> Label {
  var label = name.moved_aside(heading, radius + gap)
  if heading.0 != 0.0 {
    label.anchor = if heading.0 > 0.0 { :start } else { :end }
  }

  label
}

// A route's steps are short, so a rectangle around each is close enough.
fn under_routes(paper: Page, features: [Drawn]) -> Space {
  var space = Space(paper)
  for feature in features {
    for run in feature.marks.routes {
      for i in 1..run.size {
        (from, to) = (run[i - 1], run[i])
        space.reserve(Rect {
          low: Point { x: min(from.x, to.x), y: min(from.y, to.y) },
          high: Point { x: max(from.x, to.x), y: max(from.y, to.y) },
        })
      }
    }
  }

  space
}
