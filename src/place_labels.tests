import ./drawing { Marks }
import ./page { Paper }
import ./samples { overlap }

const frame = Paper.a4.portrait().room()

fn no_symbols(_index: Int) -> Bool { false }

fn labeled(
  dots: [Point],
  routes: List<List<Point>> = [],
  has_symbols: fn(Int) -> Bool = no_symbols,
) -> PlaceLabels {
  var space = Space(Paper.a4.portrait())
  space.reserve_frame(frame)
  place(
    Paper.a4.portrait(),
    frame,
    dots.map(dot => Drawn { name: "São Paulo", marks: Marks { places: [dot], routes } }),
    has_symbols,
    edit space,
  )
}

test "a name goes to the right of its dot, unless the frame is in the way" {
  found = labeled([Point { x: 9000, y: 9000 }, Point { x: frame.high.x, y: 9000 }]).labels
  expect found[0].bounds().low.x > 9000 and found[1].bounds().high.x < frame.high.x
}

test "a name keeps off a route that leaves its dot" {
  dot = Point { x: 9000, y: 9000 }
  expect labeled([dot], [[dot, Point { x: 9500, y: 9000 }]]).labels[0].bounds().high.x < dot.x
}

test "in a crowd, names cover no dot and no other name, and the rest are counted" (
  offsets: List<(u8, u8)>,
) {
  dots =
    offsets.map(((x, y)) => Point { x: frame.low.x + 10 * Int(x), y: frame.low.y + 10 * Int(y) })
  found = labeled(dots)
  expect found.labels.size + found.left_off == dots.size
  for i, label in found.labels {
    expect frame.has(label.bounds().low) and frame.has(label.bounds().high)
    expect found.labels[..i].all(other => not overlap(label.bounds(), other.bounds()))
    expect dots.all(
      dot => not overlap(label.bounds(), lettering.around(dot, dot_radius, dot_radius))
    )
  }
}

test "names keep clear of symbols too" (offsets: List<(u8, u8)>) {
  dots =
    offsets.map(((x, y)) => Point { x: frame.low.x + 10 * Int(x), y: frame.low.y + 10 * Int(y) })
  for label in labeled(dots, has_symbols: i => i % 2 == 0).labels {
    for i, dot in dots {
      radius = if i % 2 == 0 { styles.symbol_reach } else { dot_radius }
      expect not overlap(label.bounds(), lettering.around(dot, radius, radius))
    }
  }
}

test "a symbol leaves room for its own name, at its right" {
  dot = Point { x: 9000 + each(0..50), y: 9000 }
  expect labeled([dot], has_symbols: _ => true).labels[0].bounds().low.x > dot.x
}

test "a name beside its dot is anchored by the nearer end, so wider letters grow away from it" {
  dots = [Point { x: 9000, y: 9000 }, Point { x: frame.high.x, y: 9000 }]
  [right, left] = labeled(dots).labels else panic("expected two names")
  expect right.anchor == :start and right.anchor_x() > dots[0].x + dot_radius
  expect left.anchor == :end and left.anchor_x() < dots[1].x - dot_radius
}
