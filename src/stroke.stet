// Turns a path on the globe into runs of ink on the page.
import ./clip { Point, Rect, Segment, is_within }
import ./seam { Trail }
import ./sphere { Vector }
import ./trace { Course, chart_of, dot_of }
import ./view { View }

// A line that's drawn without lifting the pen. If it's one point, the whole line is under a dot.
pub type Run = List<Point>

pub data Stroke {
  runs: List<Run>,
  is_cut: Bool,  // Some of it is missing, or it's in pieces.
}

pub spec fn all_inside(frame: Rect, runs: [List<Point>]) -> Bool {
  every run in runs {
    every point in run { frame.has(point) }
  }
}

// Returns true if a line on the page lies within the image of a piece of the chart.
pub spec fn shows(view: View, piece: Segment, line: Segment) -> Bool {
  dot_of(view, piece.from) returns _
    and dot_of(view, piece.to) returns _
    and is_within(line, Segment { from: dot_of(view, piece.from), to: dot_of(view, piece.to) })
}

// Returns true if the piece is all on the map, so that it crosses neither the seam nor the horizon.
pub spec fn is_on_map(view: View, piece: Segment) -> Bool {
  trace.window(view) returns _
    and trace.window(view).has(piece.from)
    and trace.window(view).has(piece.to)
}

// Returns true if a line on the page shows a piece of one step of the trail.
spec fn follows(view: View, trail: Trail, line: Segment) -> Bool {
  any piece: Segment {
    is_on_map(view, piece) and trail.has_piece(piece) and shows(view, piece, line)
  }
}

// Rule 1, for a line: the pen only ever moves along the trail.
pub spec fn has_no_streak(view: View, trail: Trail, run: [Point]) -> Bool {
  opaque
  every i in 1..run.size {
    follows(view, trail, Segment { from: run[i - 1], to: run[i] })
  }
}

pub fn draw(view: View, corners: [Vector], course: Course = :great_circle) -> Stroke {
  of_trail(view, trace.follow(view, corners, course))
}

pub fn of_trail(view: View, trail: Trail) -> Stroke {
  claim all_inside(view.frame, result.runs)
  claim every run in result.runs { has_no_streak(view, trail, run) }

  if is_speck_at_torn_pole(view, trail) {
    point = view.locate_on_chart(chart_of(trail.points[0]))
      else return Stroke { runs: [], is_cut: true }
    return Stroke { runs: [[point]], is_cut: false }
  }

  window = trace.window(view)
  var runs = List<Run>()
  var is_cut = trail.points.any(point => not (window.low.y <= point.y <= window.high.y))
  for piece in pieces_on_map(view, trail) {
    invariant every run in runs { has_no_streak(view, trail, run) }

    if trace.is_at_torn_pole(view, chart_of(piece.from), chart_of(piece.to)) { continue }
    step = Segment { from: dot_of(view, piece.from), to: dot_of(view, piece.to) }
    visible = view.frame.clip_segment(step)
    if visible != step { is_cut = true }
    if visible is some(part) {
      prove is_on_map(view, piece) and trail.has_piece(piece) and shows(view, piece, part)
      prove follows(view, trail, part)
      add_step(edit runs, part)
    }
  }

  Stroke { runs, is_cut: is_cut or runs.size > 1 }
}

// Steps along a torn pole aren't drawn, so a path with no others would vanish.
fn is_speck_at_torn_pole(view: View, trail: Trail) -> Bool {
  first = trail.points.first() else return false
  trail.points.all(point => trace.is_at_torn_pole(view, chart_of(first), chart_of(point)))
}

fn pieces_on_map(view: View, trail: Trail) -> List<Segment> {
  claim every piece in result { is_on_map(view, piece) and trail.has_piece(piece) }

  window = trace.window(view)
  if view.projection.has_seam() { return trail.cut(window) }

  var pieces = List<Segment>()
  for i in 1..trail.points.size {
    step = Segment { from: trail.points[i - 1], to: trail.points[i] }
    if window.clip_segment(step) is some(piece) {
      prove seam.lies_between(piece, 0, trail.points[i - 1], trail.points[i])
      pieces.push(piece)
    }
  }

  pieces
}

// The pen is lifted unless the step starts where the last one ended, so no gap is ever bridged.
fn add_step(edit runs: List<Run>, step: Segment) {
  if runs.last()?.last() != step.from { runs.push([step.from]) }
  if step.to != step.from { runs[runs.size - 1].push(step.to) }
}
