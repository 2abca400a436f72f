import random
import ./features { Outline, Shape }
import ./samples { along, any_neighborhood, any_shape, distance_to_ink, feature }
import ./sphere { Position, Vector }

// Returns true if a path through these points may reach the map's own edge: Mercator's limit, a
// pole that's stretched into a line, or the seam of a map that has to go right round the world.
fn may_meet_edge(map: View, points: [Vector]) -> Bool {
  if not map.projection.has_seam() { return false }
  highest = if map.projection.method == :mercator { 85.0 } else { 89.9999 }
  for i, to in points {
    from = points[max(i - 1, 0)]
    if max(from.lat().abs(), to.lat().abs()) + from.angle_to(to) / 2.0 > highest { return true }
    jump = (map.projection.chart(to).lon - map.projection.chart(from).lon).abs()
    if jump > 180.0 and map.region.width == 360.0 { return true }
  }

  false
}

fn is_off_mercator(map: View, place: Vector) -> Bool {
  map.projection.method == :mercator and place.lat().abs() > 85.0 - 1e-9
}

fn expect_all_shown(shapes: [Shape], method: Method) {
  made = samples.named_or_chosen_sheet(method, shapes.map(shape => feature([shape])))
  map = made.view
  for i, shape in shapes {
    marks = made.features[i].marks
    points = samples.points_along(shape)
    expect marks.fate() == :whole or may_meet_edge(map, points)

    borders = marks.land.map(ring => ring + [ring[0]])
    ink = marks.coasts + marks.coast_lines + marks.routes + borders + marks.places.map(dot => [dot])
    for place in points.filter(each => not is_off_mercator(map, each)) {
      expect marks.fate() != :out_of_view
      expect map.locate(place) is some(point)
        and (samples.is_torn(map, place) or distance_to_ink(ink, point) <= 5.0)
    }
  }
}

test "a map that's fitted to its features shows all of each" (seed: u32, method: Method) {
  var rng = random.new(seed)
  near = any_neighborhood(edit rng)
  expect_all_shown(List.filled_by(rng.between(1, 3), _ => any_shape(edit rng, near)), method)
}

// Round numbers put shapes exactly on the horizon, the seam and the poles.
test "a fitted map shows all of shapes at round degrees" (seed: u32, method: Method) {
  var rng = random.new(seed)
  expect_all_shown(
    List.filled_by(rng.between(1, 3), _ => samples.any_round_shape(edit rng)),
    method,
  )
}

test "a fitted map shows a place at a pole, whatever longitude it's given" {
  pole = samples.place(each(-100, 0, 140), each(-90, 90))
  expect_all_shown([pole, samples.place(70, 60), samples.place(-130, -60)], :cylindrical_equal_area)
}

// A diamond reaches `long` degrees each way from its middle, and `wide` to each side. It's less
// than half of the globe just when those add up to less than 180.
fn expect_diamond_shown(middle: Vector, bearing: F64, long: F64, wide: F64, method: Method) {
  tips = List.filled_by(4, i => {
    samples.walk(middle, bearing + 90.0 * F64(i), if i % 2 == 0 { long } else { wide })
  })

  shore = features.ring_through(tips.map(tip => Position { lon: tip.lon(), lat: tip.lat() }))
    else panic("it has four corners")
  made = samples.named_or_chosen_sheet(method, [feature([:outline(Outline { shore })])])
  land = made.features[0].marks.land
  borders = land.map(ring => ring + [ring[0]])
  for tip in tips {
    for part in 0..50 {
      place = along(middle, tip, F64(part) / 50.0)
      if is_off_mercator(made.view, place) { continue }
      expect made.view.locate(place) is some(point)
        and (samples.winding(land, point) == 1 or distance_to_ink(borders, point) <= 5.0)
    }
  }
}

test "a fitted map shows the inside of an outline, up to half of the globe" (
  seed: u32,
  method: Method,
) {
  var rng = random.new(seed)
  middle = samples.any_position(edit rng, region.world).vector()
  long = 1.0 + 177.0 * rng.float()
  wide = (179.5 - long) * [1.0, 0.01 + 0.99 * rng.float()][rng.below(2)]
  expect_diamond_shown(middle, 360.0 * rng.float(), long, wide, method)
}

test "a fitted map shows both poles, if an outline holds them" {
  expect_diamond_shown(sphere.direction(20.0, 0.0), 0.0, 130.0, 45.0, each(Method.all))
}

test "any region gives a sheet with a grid and ellipses, and no streak" (
  seed: u32,
  method: Method,
) {
  var rng = random.new(seed)
  near = any_neighborhood(edit rng)
  given = List.filled_by(3, _ => feature([any_shape(edit rng, near)]))
  made = samples.named_or_chosen_sheet(method, given, near, Paper.all[rng.below(3)])
  expect not made.grid_labels.is_empty() and not made.ellipses.drawn.is_empty()
  for drawn in made.features {
    expect samples.longest_step(drawn.marks.coasts + drawn.marks.coast_lines + drawn.marks.routes)
      <= 502.0
  }
}

test "so does a cylinder that's named for a region at its top or its bottom" {
  (edges, method) = each(
    ("10,84,30,90", Method.mercator),
    ("-180,-90,180,-84.999", Method.mercator),
    ("-180,89.99,180,90", Method.cylindrical_equal_area),
    ("-48.9,89.991,-48.89,90", Method.cylindrical_equal_area),
  )
  made = compose([], Request { keep: method.keeps, method, region: samples.region_at(edges) })
  expect made.grid.meridians.size >= 2 and made.grid.parallels.size >= 2
  expect not made.ellipses.drawn.is_empty() and made.view.frame.height() >= 40 * page.mm - 1
}

test "with no features, the sheet is a blank world" {
  made = compose([], Request { keep: :area })
  expect made.view.region == region.world
  expect made.tally.summary() == "0 features: 0 drawn whole, 0 clipped, 0 out of view"
}
