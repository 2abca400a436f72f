const whole_globe = Rect {
  low: Point { x: -half_turn, y: -90 * degree },
  high: Point { x: half_turn, y: 90 * degree },
}

// Takes and returns whole degrees.
fn pieces_of(path: [(Int, Int)]) -> Text {
  var trail = Trail()
  for (lon, lat) in path { trail.add(Point { x: lon * degree, y: lat * degree }) }
  trail.cut(whole_globe).map(piece => "{shown(piece.from)} to {shown(piece.to)}").join("; ")
}

fn shown(point: Point) -> Text { "{point.x / degree},{point.y / degree}" }

test "a step across the date line leaves at one edge and comes back at the other" {
  expect pieces_of([(170, 0), (-170, 10)]) == "170,0 to 180,5; -180,5 to -170,10"
  expect pieces_of([(-170, 10), (170, 0)]) == "-170,10 to -180,5; 180,5 to 170,0"
}

test "a path that only touches the date line stays on its side, however that's spelled" {
  edge = each(180, -180)
  expect pieces_of([(170, 0), (edge, 5), (170, 9)]) == "170,0 to 180,5; 180,5 to 170,9"
  expect pieces_of([(edge, 0), (edge, 5), (170, 9)]) == "180,0 to 180,5; 180,5 to 170,9"
}

test "a path can go round more than once" {
  expect pieces_of([(90, 0), (-110, 0), (50, 0), (-150, 0)])
    == "90,0 to 180,0; -180,0 to -110,0; -110,0 to 50,0; 50,0 to 180,0; -180,0 to -150,0"
}
