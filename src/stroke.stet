// Turns a path on the globe into runs of ink on the page.
import ./clip { Point, Rect, Segment }
import ./seam { Trail }
import ./sphere { Vector }
import ./trace { Course, chart_of }
import ./view { View }

// A line that's drawn without lifting the pen. If it's one point, the whole line is under a dot.
pub type Run = List<Point>

pub data Stroke {
  runs: List<Run>,
  is_cut: Bool,  // Some of it is missing, or it's in pieces.
}

pub spec fn all_inside(frame: Rect, runs: [List<Point>]) -> Bool {
  every run in runs {
    every point in run { frame.has(point) }
  }
}

pub fn draw(view: View, corners: [Vector], course: Course = :great_circle) -> Stroke {
  claim all_inside(view.frame, result.runs)

  trail = trace.follow(view, corners, course)
  if is_speck_at_torn_pole(view, trail) {
    point = view.locate(corners[0]) else return Stroke { runs: [], is_cut: true }
    return Stroke { runs: [[point]], is_cut: false }
  }

  window = trace.window(view)
  var runs = List<Run>()
  var is_cut = trail.points.any(point => not (window.low.y <= point.y <= window.high.y))
  for piece in pieces_on_map(view, trail) {
    from = chart_of(piece.from)
    to = chart_of(piece.to)
    if trace.is_at_torn_pole(view, from, to) { continue }
    step = Segment { from: view.spot(from).rounded(), to: view.spot(to).rounded() }
    visible = view.frame.clip_segment(step)
    if visible != step { is_cut = true }
    if visible is some(part) { add_step(edit runs, part) }
  }

  Stroke { runs, is_cut: is_cut or runs.size > 1 }
}

// Steps along a torn pole aren't drawn, so a path with no others would vanish.
fn is_speck_at_torn_pole(view: View, trail: Trail) -> Bool {
  first = trail.points.first() else return false
  trail.points.all(point => trace.is_at_torn_pole(view, chart_of(first), chart_of(point)))
}

fn pieces_on_map(view: View, trail: Trail) -> List<Segment> {
  window = trace.window(view)
  if view.projection.has_seam() { return trail.cut(window) }

  var pieces = List<Segment>()
  for i in 1..trail.points.size {
    step = Segment { from: trail.points[i - 1], to: trail.points[i] }
    if window.clip_segment(step) is some(piece) { pieces.push(piece) }
  }

  pieces
}

// The pen is lifted unless the step starts where the last one ended, so no gap is ever bridged.
fn add_step(edit runs: List<Run>, step: Segment) {
  if runs.last()?.last() != step.from { runs.push([step.from]) }
  if step.to != step.from { runs[runs.size - 1].push(step.to) }
}
