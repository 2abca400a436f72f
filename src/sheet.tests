import random
import ./features { Outline, Shape }
import ./samples { any_position, any_region, feature }
import ./sphere { Position }

// From the whole globe down to a few centimeters, and often at a pole or on the date line.
fn any_neighborhood(edit rng: random.Rng) -> Region {
  if rng.below(2) == 0 { return any_region(edit rng) }
  size = 0.1.powi(rng.between(0, 7))
  west = [180.0 - size / 2.0, 180.0, 360.0 * rng.float() - 180.0][rng.below(3)]
  south = [-90.0, 90.0 - size, 0.0, 178.0 * rng.float() - 89.0][rng.below(4)]
  Region { west, width: [size, 3.0 * size, 360.0][rng.below(3)], south, north: south + size }
}

fn any_shape(edit rng: random.Rng, near: Region) -> Shape {
  corners = List.filled_by(rng.between(1, 4), _ => {
    if rng.below(4) == 0 { any_position(edit rng, near) } else { inside(edit rng, near) }
  })

  if corners.size == 1 { return :place(corners[0]) }
  if features.ring_through(corners) is some(shore) and rng.below(2) == 0 {
    return :outline(Outline { shore })
  }

  :route(corners)
}

fn inside(edit rng: random.Rng, near: Region) -> Position {
  Position {
    lon: sphere.wrapped(near.west + near.width * rng.float()),
    lat: min(near.south + near.height() * rng.float(), 90.0),
  }
}

test "a map that's fitted to its features shows them all" (seed: u32, keep: Keep) {
  var rng = random.new(seed)
  near = any_neighborhood(edit rng)
  given = List.filled_by(rng.between(1, 3), _ => feature([any_shape(edit rng, near)]))
  made = compose(given, Request { keep })
  is_beyond_mercator = made.view.projection.method == :mercator
    and max(-made.view.region.south, made.view.region.north) > 85.0
  expect made.tally.out_of_view == 0 or is_beyond_mercator
}

test "any region gives a sheet with a grid and ellipses, and no streak" (seed: u32, keep: Keep) {
  var rng = random.new(seed)
  near = any_neighborhood(edit rng)
  given = List.filled_by(3, _ => feature([any_shape(edit rng, near)]))
  made = compose(given, Request { keep, region: near, paper: Paper.all[rng.below(3)] })
  expect not made.grid_labels.is_empty() and not made.ellipses.drawn.is_empty()
  for drawn in made.features {
    expect samples.longest_step(drawn.marks.coasts + drawn.marks.routes) <= 502.0
  }
}

test "with no features, the sheet is a blank world" {
  made = compose([], Request { keep: :area })
  expect made.view.region == region.world
  expect made.tally.summary() == "0 features: 0 drawn whole, 0 clipped, 0 out of view"
}
