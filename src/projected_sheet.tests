// Reads back whole sheets, and checks which projection they're on. The rules are numbered as in
// NOTES.md.
import math { pi }
import random
import ./page { Paper, Spot }
import ./printout { Printout, degrees_in }
import ./projection { Keep, Method }
import ./samples
import ./sheet { Request }
import ./svg

// The textbook's formulas, in radians, with the longitude counted from the map's middle. `one` and
// `other` are the two true parallels, or both the center's latitude.
fn by_the_book(title: Str, one: F64, other: F64, lon: F64, lat: F64) -> Spot {
  nearness = one.sin() * lat.sin() + one.cos() * lat.cos() * lon.cos()
  x = lat.cos() * lon.sin()
  y = one.cos() * lat.sin() - one.sin() * lat.cos() * lon.cos()
  match title {
    "Cylindrical equal-area" => Spot { x: lon * one.cos(), y: lat.sin() / one.cos() }
    "Mercator" => Spot { x: lon * one.cos(), y: rise(lat).ln() * one.cos() }
    "Albers equal-area conic" => {
      n = (one.sin() + other.sin()) / 2.0
      on_cone((1.0 + one.sin() * other.sin() - 2.0 * n * lat.sin()).sqrt() / n, n * lon)
    }
    "Lambert conformal conic" => {
      n = (one.cos() / other.cos()).ln() / (rise(other) / rise(one)).ln()
      on_cone(one.cos() * (rise(one) / rise(lat)).pow(n) / n, n * lon)
    }
    "Lambert azimuthal equal-area" => {
      k = (2.0 / (1.0 + nearness)).sqrt()
      Spot { x: k * x, y: k * y }
    }
    "Stereographic azimuthal" => Spot {
      x: 2.0 * x / (1.0 + nearness),
      y: 2.0 * y / (1.0 + nearness),
    }
    else => panic("expected a projection's name")
  }
}

fn rise(lat: F64) -> F64 { (pi / 4.0 + lat / 2.0).tan() }

fn on_cone(radius: F64, turn: F64) -> Spot {
  Spot { x: radius * turn.sin(), y: -radius * turn.cos() }
}

test "rule 9: places are where the projection that's named in the note puts them" {
  method = each(Method.all)
  (west, south) = each((-40, 20), (150, -75))
  steps = [0, 10, 50].flat_map(east => [0, 15, 50].map(north => (east, north)))
  given = steps.map(((east, north)) => samples.feature([samples.place(west + east, south + north)]))
  made = sheet.compose(given, Request { keep: method.keeps, method: each(some(method), none) })
  paper = Printout(made)
  [.., scale_note, note, _] = paper.find("legend", "text") else panic("expected three notes")
  (one, other) = match scale_note.text.trim_suffix(".").words().list() {
    [.., "along", low, "and", high] => (degrees_in(low).to_radians(), degrees_in(high).to_radians())
    [.., "at", lat, _] => (degrees_in(lat).to_radians(), degrees_in(lat).to_radians())
    else => panic("expected it to say where the scale is true")
  }

  title = note.text.cut_text(" projection, for ").0
  expected = steps.map(((east, north)) => {
    by_the_book(title, one, other, F64(east - 25).to_radians(), F64(south + north).to_radians())
  })

  dots = paper.find("places", "path").map(path => path.runs()[0][0])
  scale = made.view.dots_per_radius
  expect dots.size == steps.size
  for i, dot in dots {
    expect F64(dot.x - dots[0].x).is_near(scale * (expected[i].x - expected[0].x), 1.0)
    expect F64(dots[0].y - dot.y).is_near(scale * (expected[i].y - expected[0].y), 1.0)
  }
}

test "rule 10: naming the automatic choice changes only the note" (
  seed: u32,
  keep: Keep,
  paper: Paper,
) {
  var rng = random.new(seed)
  near = samples.any_neighborhood(edit rng)
  given = List.filled_by(3, _ => samples.feature([samples.any_shape(edit rng, near)]))
  request = Request { keep, paper, region: if rng.below(2) == 0 { none } else { near } }
  automatic = sheet.compose(given, request)
  named = sheet.compose(given, Request { ..request, method: automatic.view.projection.method })
  note = automatic.projection_note()
  expect svg.write(named)
    == svg.write(automatic).replace(note, "{note.cut_text(" in a ").0}, as requested")
}
