const pen_width = 60

fn run_of(pairs: [(Int, Int)]) -> Run { pairs.map(((x, y)) => Point { x, y }) }

// Its bends are 1 mm wide, and it has ten corners in each millimeter.
const zigzag: Run = List.filled_by(201, i => Point { x: 10 * i, y: 100 * (i % 2) })

test "only without_retracing drops a way back that's short and in the middle of a line" {
  line = run_of([(0, 0), (2000, 0), (2100, 0), (2000, 0), (2100, 0), (4000, 0)])
  expect without_retracing([line]) == [run_of([(0, 0), (2000, 0), (2100, 0), (4000, 0)])]
  expect without_doubling([line], pen_width) == [line]
}

test "only without_doubling drops a way back that's a little to one side" {
  trip = run_of([(0, 0), (4000, 0), (0, 30)])
  expect without_retracing([trip]) == [trip]
  expect without_doubling([trip], pen_width) == [trip[..2]]
}

test "short parts have to be joined before they're smoothed" {
  parts: List<Run> = List.filled_by(zigzag.size - 1, i => copy zigzag[i..i + 2])
  expect parts.map(part => smoothed(part)) == parts
  expect for_pattern(parts, pen_width) == for_pattern([zigzag], pen_width)
}

test "fine bends have to be smoothed before close passes are left out" {
  expect without_doubling([zigzag], pen_width).size > 1
  expect for_pattern([zigzag], pen_width) is [run] and run.size < zigzag.size / 10
}

test "a line has a gap where it crosses itself at under about 30 degrees" {
  (degrees, pieces) = each((10.0, 2), (25.0, 2), (35.0, 1), (90.0, 1))
  tip = Spot {
    x: 2000.0 * degrees.to_radians().cos(),
    y: 2000.0 * degrees.to_radians().sin(),
  }.rounded()

  level = run_of([(-3000, 0), (3000, 0)])
  kept = for_pattern([level, run_of([(-tip.x, -tip.y), (tip.x, tip.y)])], pen_width)
  expect kept[0] == level and kept[1..].size == pieces
}
