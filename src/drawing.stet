// Draws each feature, and decides what became of it.
part drawing_outlines, drawing_coastless, drawing_cuts, drawing_rules

import ./clip { Point, Rect }
import ./features { Feature, Line, Outline, Ring, Shape }
import ./page { mm }
import ./seam { Trail }
import ./sphere { Position, Vector }
import ./stroke { Run, all_inside }
import ./trace { Course }
import ./view { View }
import ./fill
import ./parallels

pub table Fate | description: Str {
  whole        | "drawn whole"
  clipped      | "clipped"
  out_of_view  | "out of view"
}

// All that one feature puts on the page.
pub data Marks {
  land: List<List<Point>> = [],
  coasts: List<Run> = [],       // The edges of its land.
  coast_lines: List<Run> = [],  // Lines that are marked as coasts.
  routes: List<Run> = [],
  places: List<Point> = [],
  is_cut: Bool = false,  // Some part is missing, or a shape is in pieces.
}

pub data Drawn { name: Text, marks: Marks }

pub fn Marks.is_blank(self) -> Bool {
  @land.is_empty()
    and @coasts.is_empty()
    and @coast_lines.is_empty()
    and @routes.is_empty()
    and @places.is_empty()
}

fn Marks.add(edit self, part: Marks) {
  @land.extend(part.land)
  @coasts.extend(part.coasts)
  @coast_lines.extend(part.coast_lines)
  @routes.extend(part.routes)
  @places.extend(part.places)
  if part.is_cut { @is_cut = true }
}

pub fn Marks.fate(self) -> Fate {
  claim (result == :out_of_view)
    == (@land.size + @coasts.size + @coast_lines.size + @routes.size + @places.size == 0)
  claim if result != :out_of_view { (result == :clipped) == @is_cut }

  if @is_blank() { :out_of_view } else if @is_cut { :clipped } else { :whole }
}

pub fn draw_all(view: View, features: [Feature]) -> List<Drawn> {
  claim result.size == features.size
  claim every i in 0..features.size { result[i].name == features[i].name }
  claim every drawn in result { fits(view.frame, drawn.marks) }
  claim every i, feature in features { has_no_streak(view, feature.shapes, result[i].marks) }
  claim every i, feature in features { is_fair(view, feature.shapes, result[i].marks.fate()) }

  features.map(feature => Drawn { name: feature.name, marks: draw(view, feature.shapes) })
}

fn draw(view: View, shapes: [Shape]) -> Marks {
  claim fits(view.frame, result)
  claim has_no_streak(view, shapes, result)
  claim is_fair(view, shapes, result.fate())

  var marks = Marks {}
  for i, shape in shapes {
    // A feature is blank while all its shapes are, and cut as soon as one isn't whole.
    invariant marks.is_blank() == every j in 0..i { leaves_no_mark(view, shapes[j]) }
    invariant marks.is_cut == any j in 0..i { not is_whole(view, shapes[j]) }

    part = draw_shape(view, shape)
    if part.is_blank() { marks.is_cut = true }
    marks.add(part)
  }

  marks
}

fn course_of(line: Line) -> Course {
  // The claims against streaks go by this, so a line that only crosses the date line mustn't go
  // round.
  claim (result == :great_circle)
    == (line.size > 2
      or line[0].lat != line[1].lat
      or line[0].lat.abs() == 90.0
      or (line[1].lon - line[0].lon).abs() != 360.0)

  if parallels.is_parallel(line) { :grid_line } else { :great_circle }
}

// A line's way across the chart, with its segments bent.
fn trail_of(view: View, line: [Position], course: Course = :great_circle) -> Trail {
  claim result.points.size >= line.size
  claim if any corner in line { is_hidden(view, corner) } {
    any point in result.points { stroke.is_out_of_view(view, point) }
  }

  trace.follow(view, corners_of(line, course), course)
}

fn corners_of(line: [Position], course: Course) -> List<Vector> {
  claim result.size >= line.size
  claim every position in line {
    any vector in result { identical(vector, position.vector()) }
  }

  if course == :grid_line and line is [from, to] { return parallels.once_round(from, to) }
  sphere.corners(line)
}

fn draw_shape(view: View, shape: Shape) -> Marks {
  claim fits(view.frame, result)
  claim has_no_streak(view, [shape], result)
  claim (result.fate() == :whole) == is_whole(view, shape)
  claim result.is_blank() == leaves_no_mark(view, shape)
  claim if has_hidden_corner(view, shape) { result.fate() != :whole }

  match shape {
    :place(position) => Marks {
      places: if view.locate(position.vector()) is some(point) { [point] } else { [] },
    }
    :route(line) => {
      ink = stroke.of_trail(view, trail_of(view, line, course_of(line)))
      Marks { routes: ink.runs, is_cut: ink.is_cut }
    }
    :coast(line) => {
      ink = stroke.of_trail(view, trail_of(view, line, course_of(line)))
      Marks { coast_lines: ink.runs, is_cut: ink.is_cut }
    }
    :outline(outline) => draw_outline(view, outline)
  }
}
