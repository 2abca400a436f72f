// Turns a path on the globe into runs of ink on the page.
part stroke_rules

import ./clip { Point, Rect, Segment, is_within }
import ./seam { Trail, has_ends, is_in_latitudes, is_same_place }
import ./sphere { Vector }
import ./trace { Course, chart_of, dot_of }
import ./view { View }

// A line that's drawn without lifting the pen. If it's one point, the whole line is under a dot.
pub type Run = List<Point>

pub data Stroke {
  runs: List<Run>,
  is_cut: Bool,  // Some of it is missing, or it's in pieces.
}

pub fn draw(view: View, corners: [Vector], course: Course = :great_circle) -> Stroke {
  of_trail(view, trace.follow(view, corners, course))
}

pub fn of_trail(view: View, trail: Trail) -> Stroke {
  claim all_inside(view.frame, result.runs)
  claim every run in result.runs { has_no_streak(view, trail, run) }

  claim if trail.points.size >= 2 and any point in trail.points { is_out_of_view(view, point) } {
    result.is_cut
  }

  claim result.is_cut == not (stays_in_view(view, trail) and result.runs.size == 1)

  // What's in the frame is inked, and the pen is only lifted where there's a gap.
  claim is_speck_at_torn_pole(view, trail)
    or every piece in pieces_on_map(view, trail) { is_inked(view, piece, result.runs) }
  claim every i in 1..result.runs.size { result.runs[i - 1].last() != result.runs[i].first() }

  window = trace.window(view)
  pieces = pieces_on_map(view, trail)
  (runs, leaves_frame) = ink(view, pieces)
  is_partial =
    leaves_frame or trail.points.any(point => not (window.low.y <= point.y <= window.high.y))
  prove if not is_partial and trail.points.size >= 2 {
    every i in 0..trail.points.size { not is_out_of_view(view, trail.points[i]) }
  } by {
    prove every i in 1..trail.points.size { has_ends(pieces, trail.points[i - 1], trail.points[i]) }
    prove every i in 1..trail.points.size { not is_out_of_view(view, trail.points[i]) }
    prove has_ends(pieces, trail.points[0], trail.points[1])
    prove not is_out_of_view(view, trail.points[0])
  }

  if is_speck_at_torn_pole(view, trail) {
    dot = view.locate_on_chart(chart_of(trail.points[0]))
      else return Stroke { runs: [], is_cut: true }
    return Stroke { runs: [[dot]], is_cut: is_partial }
  }

  Stroke { runs, is_cut: is_partial or runs.size != 1 }
}

// Returns true if the trail does more than touch the frame, the horizon or a torn pole.
pub fn comes_inside(view: View, trail: Trail) -> Bool {
  window = trace.window(view)
  Rect { low, high } = view.frame
  inside = Rect {
    low: Point { x: low.x + 1, y: low.y + 1 },
    high: Point { x: high.x - 1, y: high.y - 1 },
  }

  pieces_on_map(view, trail).any(piece => {
    step = Segment { from: dot_of(view, piece.from), to: dot_of(view, piece.to) }
    is_on_horizon = max(piece.from.y, piece.to.y) == window.low.y
    not is_on_horizon and not is_torn(view, piece) and inside.clip_segment(step) is not none
  })
}

// Also returns true if the frame cuts anything off.
fn ink(view: View, pieces: [Segment]) -> (List<Run>, Bool) {
  claim all_inside(view.frame, result.0)
  claim every run in result.0 { keeps_to(view, pieces, run) }
  claim result.1 == any piece in pieces { not fits_frame(view, piece) }

  claim every piece in pieces { is_inked(view, piece, result.0) }
  claim every i in 1..result.0.size { result.0[i - 1].last() != result.0[i].first() }

  var runs = List<Run>(), leaves_frame = false
  for i, piece in pieces {
    invariant all_inside(view.frame, runs)
    invariant every run in runs { keeps_to(view, pieces, run) }
    invariant leaves_frame == any j in 0..i { not fits_frame(view, pieces[j]) }
    invariant every j in 0..i { is_inked(view, pieces[j], runs) }
    invariant every j in 1..runs.size { runs[j - 1].last() != runs[j].first() }

    if is_torn(view, piece) { continue }
    step = Segment { from: dot_of(view, piece.from), to: dot_of(view, piece.to) }
    visible = view.frame.clip_segment(step)
    if visible != step { leaves_frame = true }
    if visible is some(part) {
      prove shows(view, piece, part)
      add_step(edit runs, part)
    }
  }

  (runs, leaves_frame)
}

fn is_torn(view: View, piece: Segment) -> Bool {
  trace.is_at_torn_pole(view, chart_of(piece.from), chart_of(piece.to))
}

// Steps along a torn pole aren't drawn, so a path with no others would vanish.
fn is_speck_at_torn_pole(view: View, trail: Trail) -> Bool {
  first = trail.points.first() else return false
  trail.points.all(point => trace.is_at_torn_pole(view, chart_of(first), chart_of(point)))
}

fn pieces_on_map(view: View, trail: Trail) -> List<Segment> {
  claim every piece in result { is_on_map(view, piece) and trail.has_piece(piece) }
  claim if every point in trail.points { is_in_latitudes(trace.window(view), point) } {
    every i in 1..trail.points.size { has_ends(result, trail.points[i - 1], trail.points[i]) }
  }

  window = trace.window(view)
  if view.projection.has_seam() { return trail.cut(window) }

  var pieces = List<Segment>()
  for i in 1..trail.points.size {
    step = Segment { from: trail.points[i - 1], to: trail.points[i] }
    if window.clip_segment(step) is some(piece) { pieces.push(piece) }
  }

  pieces
}

// The pen is lifted unless the step starts where the last one ended, so no gap is ever bridged.
fn add_step(edit runs: List<Run>, step: Segment) {
  claim has_ink_at(runs, step.from) and has_ink_at(runs, step.to)
  claim every dot: Point {
    if has_ink_at(old runs, dot) { has_ink_at(runs, dot) }
  }

  if runs.last()?.last() != step.from { runs.push([step.from]) }
  if step.to != step.from { runs[runs.size - 1].push(step.to) }
}
