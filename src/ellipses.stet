// Tissot's ellipses: how the map stretches one small circle, at crossings of the grid.
import ./clip { Point }
import ./grid { Grid, GridLine, to_degrees }
import ./lettering { Space }
import ./page { mm }
import ./sphere { Vector }
import ./view { View }
import ./scale

// The radii are in dots, and the long one is `angle` degrees counterclockwise from level.
pub data Ellipse { center: Point, long: F64, short: F64, angle: F64 }

// Each one stands for a circle with this radius on the ground.
pub data Ellipses { meters: Int, drawn: List<Ellipse> }

const largest_radius = 4 * mm

// Right by a pole, an equal-area cylinder stretches the usual circle wider than a narrow frame.
const small_radius = 150

pub fn draw(view: View, lines: Grid) -> Ellipses {
  usual = draw_up_to(view, lines, largest_radius)
  if usual.drawn.is_empty() { draw_up_to(view, lines, small_radius) } else { usual }
}

fn draw_up_to(view: View, lines: Grid, radius: Int) -> Ellipses {
  meters = scale.round_distance(view, radius, [1, 2, 3, 5])
  var drawn = List<Ellipse>(), space = Space(view.page)

  // Crossings crowd together toward a pole, so the ones farther from it get their room first.
  for parallel in thinned(lines.parallels, lines.lat_step).sorted_by(seconds => seconds.abs()) {
    for meridian in thinned(lines.meridians, lines.lon_step) {
      place = sphere.direction(to_degrees(meridian), to_degrees(parallel))
      ellipse = ellipse_at(view, place, meters) else continue
      area = ellipse.bounds()
      if view.frame.has(area.low) and view.frame.has(area.high) and space.take_if_free(area) {
        drawn.push(ellipse)
      }
    }
  }

  Ellipses { meters, drawn }
}

// Keeps every other line if there are many, since the ellipses would hide the map.
fn thinned(lines: [GridLine], step: Int) -> List<Int> {
  lines.map(line => line.seconds).filter(seconds => lines.size <= 5 or seconds % (2 * step) == 0)
}

// Returns none if the circle is out of view, or reaches the horizon or the seam.
fn ellipse_at(view: View, place: Vector, meters: Int) -> Ellipse? {
  center = try view.locate(place)
  chart = view.projection.chart(place)
  (low, high) = view.projection.limits()
  reach = (F64(meters) / 1000.0 / sphere.earth_radius_km).to_degrees()
  if chart.lat - reach < low { return none }
  if view.projection.has_seam() {
    if chart.lat + reach > high or chart.lon.abs() + reach / chart.lat.to_radians().cos() > 180.0 {
      return none
    }
  }

  stretch = view.projection.stretch_at(place)
  radius = scale.to_dots(view, meters)
  Ellipse {
    center,
    long: radius * stretch.long,
    short: radius * stretch.short,
    angle: stretch.angle,
  }
}

fn Ellipse.bounds(self) -> clip.Rect {
  (sine, cosine) = (@angle.to_radians().sin(), @angle.to_radians().cos())
  lettering.around(
    @center,
    page.nearest((@long * cosine).hypot(@short * sine)),
    page.nearest((@long * sine).hypot(@short * cosine)),
  )
}
