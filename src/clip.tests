const square = Rect { low: Point { x: 0, y: 0 }, high: Point { x: 10, y: 10 } }

fn points(pairs: [(Int, Int)]) -> List<Point> { pairs.map(((x, y)) => Point { x, y }) }

fn line(x1: Int, y1: Int, x2: Int, y2: Int) -> Segment {
  Segment { from: Point { x: x1, y: y1 }, to: Point { x: x2, y: y2 } }
}

test "a segment is cut where it crosses an edge" {
  expect square.clip_segment(line(-10, 0, 20, 15)) == line(0, 5, 10, 10)
  expect square.clip_segment(line(5, 5, 9, -15)) == line(5, 5, 6, 0)
  expect square.clip_segment(line(0, -5, 0, 15)) == line(0, 0, 0, 10)
}

test "a segment that misses or only touches is dropped" {
  expect square.clip_segment(line(-5, 4, 4, -5)) is none
  expect square.clip_segment(line(10, 5, 15, 5)) is none
}

test "a cut is the same in both directions" (x1: i8, y1: i8, x2: i8, y2: i8) {
  back = square.clip_segment(line(x2, y2, x1, y1))
  expect square.clip_segment(line(x1, y1, x2, y2))
    == back.map(part => Segment { from: part.to, to: part.from })
}

test "a ring keeps the area that's inside, and its direction" {
  around = points([(-50, -9), (50, -9), (0, 90)])
  expect signed_area(square.clip_ring(around)) == 100.0
  expect signed_area(square.clip_ring(around.reversed())) == -100.0
  expect signed_area(square.clip_ring(points([(6, 6), (20, 6), (20, 20), (6, 20)]))) == 16.0

  horseshoe =
    points([(-5, -5), (15, -5), (15, 15), (12, 15), (12, -2), (-2, -2), (-2, 15), (-5, 15)])
  expect signed_area(square.clip_ring(horseshoe)) == 0.0
}
