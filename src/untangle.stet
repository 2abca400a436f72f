// Simplifies a grouped feature's lines, so that their pattern shows. A viewer spaces dashes along
// the path, so fine bends would shrink them, and a way back would fill the gaps of the way out.
import ./clip { Point }
import ./page { Spot, mm, spot_at }
import ./stroke { Run }

// A way back is dropped in two steps, since neither can do the other's job:
// - `without_retracing` only finds steps that are repeated exactly, but it finds them however short
//   they are, and joins up what's left. It comes first, since smoothing moves the corners that it
//   matches, and can't see the bends of a line that's still in short parts.
// - `without_doubling` finds a pass that's only close to an earlier one, but lifts the pen to leave
//   it out. It comes last, since fine bends are close to each other, and it would break them up.
pub fn for_pattern(runs: [Run], pen_width: Int) -> List<Run> {
  without_doubling(without_retracing(runs).map(run => smoothed(run)), pen_width)
}

// Bends are too fine to follow if there are several within this distance.
const bend_span = F64(2 * mm)

// Spot.distance_to guards against overflow, which nothing on a page can cause, and is several times
// as slow as this.
fn distance(from: Spot, to: Spot) -> F64 {
  (across, down) = (from.x - to.x, from.y - to.y)
  (across * across + down * down).sqrt()
}

// Leaves out each step that's been drawn already.
fn without_retracing(runs: [Run]) -> List<Run> {
  var kept = List<Run>(), drawn = Set<(Point, Point)>()
  var is_unbroken = false  // The given line has had no gap since the last step that was kept.
  for index, run in runs {
    if runs.get(index - 1)?.last() != run[0] { is_unbroken = false }
    if run.size == 1 { kept.push(run) }
    for i in 1..run.size {
      (from, to) = (run[i - 1], run[i])
      if drawn.has((to, from)) or not drawn.add((from, to)) { continue }

      // Keeping the pen down keeps the dashes going, from one part to the next and past a spur.
      match kept.last()?.last() {
        some(last) if last == from => {}
        some(last) if is_unbroken and distance(spot_at(last), spot_at(from)) <= bend_span =>
          kept[kept.size - 1].push(from)
        else => kept.push([from])
      }

      kept[kept.size - 1].push(to)
      is_unbroken = true
    }
  }

  kept
}

// Takes the run a short stretch at a time, and goes through the middle of each one that winds.
fn smoothed(run: Run) -> Run {
  var kept: Run = [run[0]]
  var start = 0, was_winding = false
  while start < run.size - 1 {
    origin = spot_at(run[start])
    beyond = run[start..].find_where(point => distance(origin, spot_at(point)) > bend_span)
    stretch = run[start..start + max(beyond else run.size - start, 2)]
    middle = middle_if_winding(stretch)
    if middle is some(point) {
      if was_winding { kept.truncate(kept.size - 1) }
      kept.extend([point, stretch[stretch.size - 1]])
    } else {
      kept.extend(stretch[1..])
    }

    was_winding = middle is not none
    start += stretch.size - 1
  }

  kept
}

// A stretch winds if it's a tenth longer than it could be with just one of its corners.
fn middle_if_winding(stretch: [Point]) -> Point? {
  (first, last) = (spot_at(stretch[0]), spot_at(stretch[stretch.size - 1]))
  var length = 0.0, with_one_corner = 0.0, x = 0.0, y = 0.0
  for i in 1..stretch.size {
    (from, to) = (spot_at(stretch[i - 1]), spot_at(stretch[i]))
    step = distance(from, to)
    length += step
    with_one_corner = max(with_one_corner, distance(first, to) + distance(to, last))
    x += step * (from.x + to.x) / 2.0
    y += step * (from.y + to.y) / 2.0
  }

  if length > 1.1 * with_one_corner {
    Spot { x: x / length, y: y / length }.rounded()
  } else {
    none
  }
}

// A point of a line, and how far the pen has traveled to reach it.
data Stop { spot: Spot, traveled: F64, is_corner: Bool, is_left_out: Bool = false }

const stop_spacing = 40.0

// Two passes are close if there's less white than this between them. They stay close until there's
// a little more, so that one which hovers at the limit isn't broken into specks.
const closing_gap = 40
const parting_gap = 60

// A close pass that's shorter than this has no room to spoil the pattern.
const shortest_pass = F64(3 * mm)

// The sine of 30°. A line that crosses its own ink more steeply than that is drawn in full.
const crossing_sine = 0.5

// Leaves out each stretch that runs close beside what's been drawn already.
fn without_doubling(runs: [Run], pen_width: Int) -> List<Run> {
  var kept = List<Run>(), ink = Ink { reach: F64(pen_width + parting_gap) }, traveled = 0.0
  for run in runs {
    var stops = stops_along(run, traveled)
    ink_or_leave_out(edit stops, edit ink, pen_width)
    for drawn in stops.split_where(stop => stop.is_left_out) {
      if not drawn.is_empty() { kept.push(run_through(drawn)) }
    }

    // The pen is lifted, so the next run doesn't follow on from this one.
    traveled = stops[stops.size - 1].traveled + 2.0 * ink.reach
  }

  kept
}

// Goes along a run by whole passes where it's near the ink, and otherwise a stop at a time.
fn ink_or_leave_out(edit stops: [Stop], edit ink: Ink, pen_width: Int) {
  var at = 0
  while at < stops.size {
    pass = pass_from(stops, at, ink) else {
      ink.add(stops[at])
      at += 1
      continue
    }

    is_left_out = pass.runs_beside(pen_width)
    for edit stop in stops[at..pass.end] {
      if is_left_out { stop.is_left_out = true } else { ink.add(stop) }
    }

    at = pass.end
  }
}

// A stretch of a run that stays within reach of the ink.
data Pass {
  end: Int,  // The index after its last stop.
  length: F64,
  nearest: F64,  // These two are its distances from the ink.
  farthest: F64,
  is_midway: Bool,  // It's at neither end of its run.
}

// Returns none if the stop at `start` isn't within reach.
fn pass_from(stops: [Stop], start: Int, ink: Ink) -> Pass? {
  var end = start, nearest = ink.reach, farthest = 0.0
  while stops.get(end) is some(stop) and ink.nearest_to(stop) is some(apart) {
    (nearest, farthest) = (min(nearest, apart), max(farthest, apart))
    end += 1
  }

  if end == start { return none }
  length = stops[end - 1].traveled - stops[start].traveled
  Pass { end, length, nearest, farthest, is_midway: start > 0 and end < stops.size }
}

fn Pass.runs_beside(self, pen_width: Int) -> Bool {
  // A crossing closes in on the ink and then draws away again, so it moves this far sideways.
  // That's its length times the sine of its angle.
  sideways = 2.0 * (@farthest - @nearest)
  @nearest < F64(pen_width + closing_gap)
    and sideways < @length * crossing_sine
    and (@length > shortest_pass or not @is_midway)
}

fn stops_along(run: Run, traveled: F64) -> List<Stop> {
  var stops: List<Stop> = [Stop { spot: spot_at(run[0]), traveled, is_corner: true }]
  for corner in run[1..] {
    (from, to) = (stops[stops.size - 1], spot_at(corner))
    length = distance(from.spot, to)
    parts = page.nearest((length / stop_spacing).ceil())
    for part in 1..=parts {
      share = F64(part) / F64(parts)
      stops.push(Stop {
        spot: Spot {
          x: from.spot.x + share * (to.x - from.spot.x),
          y: from.spot.y + share * (to.y - from.spot.y),
        },
        traveled: from.traveled + share * length,
        is_corner: part == parts,
      })
    }
  }

  stops
}

fn run_through(stops: [Stop]) -> Run {
  var run = List<Point>()
  for i, stop in stops {
    if stop.is_corner or i == 0 or i == stops.size - 1 { run.push(stop.spot.rounded()) }
  }

  run
}

// The stops that have been drawn, by the square of the page that they're in. Its side is twice
// `reach`.
type Ink { reach: F64, by_square: Map<(Int, Int), List<Stop>> = Map() }

fn Ink.square_at(self, x: F64, y: F64) -> (Int, Int) {
  (page.nearest(x / (2.0 * @reach)), page.nearest(y / (2.0 * @reach)))
}

// A stop that's almost on another adds nothing, and leaving it out keeps each square's list short.
fn Ink.add(edit self, stop: Stop) {
  square = @square_at(stop.spot.x, stop.spot.y)
  edit others = @by_square.get_or_insert(square, [])
  if others.all(other => distance(other.spot, stop.spot) > stop_spacing / 2.0) { others.push(stop) }
}

// Returns the distance to the nearest ink that's within reach. What's just behind the pen doesn't
// count, unless the line has turned sharply since.
fn Ink.nearest_to(self, stop: Stop) -> F64? {
  var nearest = @reach
  (left, top) = @square_at(stop.spot.x - @reach, stop.spot.y - @reach)
  for square in [(left, top), (left + 1, top), (left, top + 1), (left + 1, top + 1)] {
    for other in @by_square.get(square) else continue {
      apart = distance(other.spot, stop.spot)
      if stop.traveled - other.traveled > 2.0 * apart { nearest = min(nearest, apart) }
    }
  }

  if nearest < @reach { nearest } else { none }
}
