// Reads back grouped lines, and checks that their patterns have room to show.
import math { tau }
import random
import ./clip { Point }
import ./features { Feature, Shape }
import ./page { mm, spot_at }
import ./printout { Element }
import ./projection { Keep }
import ./samples { distance_to_ink }
import ./sheet { Request }
import ./sphere { Position }
import ./styles { Pen }

// Points are given in millimeters from the middle of the map, or near enough.
type Way = List<(F64, F64)>

// Draws one feature in this pen, turned by an angle. Returns its path and where it really goes.
fn drawn_in(pen: Pen, ways: [Way], angle: F64, is_coast: Bool) -> (Element, List<List<Point>>) {
  shapes = ways.map(way => {
    line = way.map(((x, y)) => Position {
      lon: (x * angle.cos() - y * angle.sin()) / 10.0,
      lat: (x * angle.sin() + y * angle.cos()) / 10.0,
    })

    if is_coast { Shape.coast(line) } else { Shape.route(line) }
  })

  earlier = List.filled_by(Int(pen), i => Feature { shapes: [samples.place(0, 0)], value: "{i}" })
  given = earlier + [Feature { shapes, value: "line" }]
  (made, paper) =
    printout.grouped(given, Request { keep: :shape, region: samples.region_at("-12,-6,12,6") })
  path = paper.find(if is_coast { "coasts" } else { "routes" }, "path")
      .first_where(each => each.attribute("class") == "whole")
    else panic("expected the line")
  expect path.width() == F64(pen.width)
  marks = made.features[Int(pen)].marks
  (path, marks.routes + marks.coast_lines)
}

fn expect_near(runs: [List<Point>], ink: [List<Point>]) {
  for run in runs {
    for spot in printout.evenly_spaced(run, 50.0) + [spot_at(run[run.size - 1])] {
      expect distance_to_ink(ink, spot.rounded()) <= F64(2 * mm)
    }
  }
}

// The pattern may only be spoiled for a dash or two, where the line turns back or crosses itself.
fn expect_pattern(edit rng: random.Rng, pen: Pen, ways: [Way]) {
  (path, truth) = drawn_in(pen, ways, tau * rng.float(), is_coast: rng.below(4) == 0)
  expect path.spoiled_length() <= 15 * mm and path.runs().size <= 4
  expect_near(truth, path.runs())
  expect_near(path.runs(), truth)
}

test "a line keeps its pattern and its place, however close it comes back" (seed: u32, pen: Pen) {
  var rng = random.new(seed)
  reach = [0.03, 0.5, 1.5, 4.0][rng.below(4)]
  [far, middle, home] =
    List.filled_by(3, _ => reach * (2.0 * rng.float() - 1.0)) else panic("three")
  out: Way = [(-50.0, 0.0), (50.0, 0.0)]
  back: Way = [(50.0, far), (60.0 * rng.float() - 30.0, middle), (-50.0, home)]
  ways: List<Way> = match rng.below(3) {
    0 => [out + back]
    1 => [out, back]
    else => [back.reversed(), out]
  }

  expect_pattern(edit rng, pen, ways)
}

// Its bends are up to 1 mm wide, and come at least once in each millimeter.
fn any_river(edit rng: random.Rng) -> Way {
  wavelength = 0.2 + 0.8 * rng.float()
  swing = 0.5 * rng.float()
  corners = [4, 7, 12][rng.below(3)]
  has_spurs = rng.below(4) == 0
  var river = Way()
  for i in 0..page.nearest(60.0 / wavelength) * corners {
    turns = F64(i) / F64(corners)
    (x, y) = (wavelength * turns - 30.0, swing * (tau * turns).sin())
    river.extend(if has_spurs { [(x, 0.0), (x, y), (x, 0.0)][..] } else { [(x, y)][..] })
  }

  river
}

test "so does a river with bends too fine to see, even there and back" (seed: u32, pen: Pen) {
  var rng = random.new(seed)
  river = any_river(edit rng)
  ways: List<Way> = match rng.below(3) {
    0 => [river]
    1 => [river + any_river(edit rng).reversed()]
    else => List.filled_by(river.size / 5 - 1, i => copy river[5 * i..5 * i + 6])
  }

  expect_pattern(edit rng, pen, ways)
}

test "a line that turns, closes, crosses itself or branches is drawn just as it goes" {
  circle =
    List.filled_by(361, i => (9.0 * F64(i).to_radians().cos(), 9.0 * F64(i).to_radians().sin()))
  ways: List<Way> = match each(0..5) {
    0 => [[(-40.0, 0.0), (40.0, 0.0), (-40.0, 30.0)]]
    1 => [circle]
    2 => [[(-30.0, -20.0), (30.0, 20.0), (30.0, -20.0), (-30.0, 20.0)]]
    3 => [[(-40.0, 0.0), (40.0, 0.0)], [(20.0, 20.0), (0.0, 0.0)], [(-9.0, 0.0), (9.0, -20.0)]]
    else => [0.0, 2.0, 1.0, 4.0, 3.0].map(x => [x, x + 1.0].map(end => (end, 0.0)))
  }

  (path, truth) = drawn_in(each(Pen.all), ways, each(0.0, 1.0), is_coast: false)
  expect path.runs() == truth
}

test "a round trip, or a route in short parts, has the same dashes as a single line" (
  seed: u32,
  keep: Keep,
) {
  var rng = random.new(seed)
  [a, b, c] = List.filled_by(3, i => (60 * i + rng.between(-70, -50), rng.between(-60, 60)))
    else panic("three")
  ways: List<List<Shape>> = [
    [samples.route([a, b, c])],
    [samples.route([a, b, c, b, a, b])],
    [samples.route([a, b]), samples.route([b, c]), samples.route([b, a])],
  ]
  request = Request { keep, region: samples.region_at("-40,-30,40,30") }
  [single, round_trip, parts] = ways.map(shapes => {
    (_, paper) = printout.grouped([Feature { shapes, value: "A" }], request)
    paper.find("routes", "path").first()?.runs()
  }) else panic("three")

  expect round_trip == single and parts == single
}
