// Names the grid's lines: at the frame if they reach it, or else at the horizon, or else on the
// map.
import ./clip { Point, Rect }
import ./grid { Grid, GridLine, Kind, to_degrees }
import ./lettering { Label, Space }
import ./page { mm, spot_at }
import ./projection { Chart }
import ./sphere { direction }
import ./view { View }

const size = 260
const gap = mm

pub fn place(view: View, grid: Grid, edit space: Space) -> List<Label> {
  var labels = List<Label>(), unnamed = List<GridLine>()

  // Longitudes belong above and below the map and latitudes at its sides, so those go first.
  for line in grid.meridians + grid.parallels {
    found = ends_of(view, line)
      .filter_map(end => space.place(outside_frame(view.frame, line, end, line.kind)))
    if found.is_empty() { unnamed.push(line) }
    labels.extend(found)
  }

  for line in unnamed {
    other_kind: Kind = if line.kind == :meridian { :parallel } else { :meridian }
    found = ends_of(view, line).filter_map(end => {
      space.place(
        outside_frame(view.frame, line, end, other_kind) + outside_horizon(view, line, end)
      )
    })

    labels.extend(found)
    if found.is_empty() and space.place(on_the_line(view, grid, line)) is some(label) {
      labels.push(label)
    }
  }

  labels
}

// Returns the ends that are this line's own. A full circle has none, and meridians share a pole,
// except on a cylinder.
fn ends_of(view: View, line: GridLine) -> List<Point> {
  var ends = List<Point>()
  for run in line.runs {
    if run[0] != run[run.size - 1] { ends.extend([run[0], run[run.size - 1]]) }
  }

  if view.projection.method.family == :cylindrical { return ends }
  poles = [-90.0, 90.0].filter_map(lat => view.locate(direction(0.0, lat)))
  ends.filter(end => poles.all(pole => spot_at(pole).distance_to(spot_at(end)) > F64(mm)))
}

// Looks only at the two edges where lines of the kind `edges_for` are usually named.
fn outside_frame(frame: Rect, line: GridLine, end: Point, edges_for: Kind) -> List<Label> {
  heading = match edges_for {
    :meridian if end.y == frame.low.y => (0.0, -1.0)
    :meridian if end.y == frame.high.y => (0.0, 1.0)
    :parallel if end.x == frame.low.x => (-1.0, 0.0)
    :parallel if end.x == frame.high.x => (1.0, 0.0)
    else => return []
  }

  [Label(line.name(), end, size).moved_aside(heading, gap)]
}

fn outside_horizon(view: View, line: GridLine, end: Point) -> List<Label> {
  if view.projection.has_seam() { return [] }
  center = view.spot(Chart { lon: 0.0, lat: 90.0 })
  radius = center.distance_to(view.spot(Chart { lon: 0.0, lat: 0.0 }))
  if not center.distance_to(spot_at(end)).is_near(radius, 5.0) { return [] }
  heading = ((F64(end.x) - center.x) / radius, (F64(end.y) - center.y) / radius)

  // Where the horizon runs close to the frame, the label has to go out beyond both.
  [1, 2, 3, 4, 5].map(gaps => Label(line.name(), end, size).moved_aside(heading, gaps * gap))
}

// Halfway between two crossings, and as near to the map's middle as can be, so that they line up.
fn on_the_line(view: View, grid: Grid, line: GridLine) -> List<Label> {
  (crossing_lines, step) = match line.kind {
    :meridian => (grid.parallels, grid.lat_step)
    :parallel => (grid.meridians, grid.lon_step)
  }

  middle = view.region.place(0.5, 0.5)
  var choices = List<(Int, Label)>()
  for crossing in crossing_lines {
    for side in [-0.5, 0.5] {
      along = to_degrees(crossing.seconds) + side * to_degrees(step)
      (place, offset) = match line.kind {
        :meridian => (direction(to_degrees(line.seconds), along), along - middle.lat())
        :parallel =>
          (direction(along, to_degrees(line.seconds)), sphere.wrapped(along - middle.lon()))
      }

      center = view.locate(place) else continue
      steps_away = page.nearest(2.0 * offset.abs() / to_degrees(step))
      choices.push((steps_away, Label(line.name(), center, size)))
    }
  }

  choices.sorted_by(choice => choice.0).map(choice => choice.1)
}
