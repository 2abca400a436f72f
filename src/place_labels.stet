// Writes each place's name by its dot, where there's room. Earlier features get first choice.
import ./clip { Rect }
import ./drawing { Drawn }
import ./lettering { Label, Space }

pub const dot_radius = 80

const size = 300
const gap = dot_radius + 100

// The sides to try, best first. y is down.
const headings: List<(F64, F64)> = [
  (1.0, 0.0),
  (-1.0, 0.0),
  (0.0, -1.0),
  (0.0, 1.0),
  (1.0, -1.0),
  (1.0, 1.0),
  (-1.0, -1.0),
  (-1.0, 1.0),
]

pub data PlaceLabels { labels: List<Label> = [], left_off: Int = 0 }

pub fn place(frame: Rect, features: [Drawn], edit space: Space) -> PlaceLabels {
  for feature in features {
    for dot in feature.marks.places { space.reserve(lettering.around(dot, dot_radius, dot_radius)) }
  }

  var named = PlaceLabels {}
  for feature in features {
    if feature.name.is_blank() { continue }
    dot = feature.marks.places.first() else continue
    choices = headings.map(heading => lettering.beside(feature.name, size, dot, heading, gap))
    match space.place(choices.filter(label => frame.has(label.center))) {
      some(label) => named.labels.push(label)
      none => named.left_off += 1
    }
  }

  named
}
