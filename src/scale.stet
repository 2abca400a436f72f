// The scale bar, and the words that say where it can be trusted.
import ./grid { Kind }
import ./page { mm }
import ./view { View, life_size }
import ./sphere

// It's `meters` on the ground and `length` dots on the page, and is drawn in `parts` equal blocks.
pub data Bar { meters: Int, length: Int, parts: Int }

const longest_bar = 70 * mm

pub fn bar(view: View) -> Bar {
  meters = round_distance(view, longest_bar, [1, 2, 5])
  Bar {
    meters,
    length: page.nearest(to_dots(view, meters)),
    parts: if "{meters}".starts_with("2") { 4 } else { 5 },
  }
}

// Returns the length on the page, where the scale is true.
pub fn to_dots(view: View, meters: Int) -> F64 {
  view.dots_per_radius * F64(meters) / (sphere.earth_radius_km * 1000.0)
}

// Returns the most meters that fit in `dots`, out of these digits followed by zeros.
pub fn round_distance(view: View, dots: Int, digits: [Int]) -> Int {
  var best = 1, power = 1
  loop {
    for meters in digits.map(digit => digit * power) {
      if to_dots(view, meters) > F64(dots) { return best }
      best = meters
    }

    power *= 10
  }
}

pub fn distance_name(meters: Int) -> Text {
  if meters < 1000 { "{meters} m" } else { "{(meters / 1000).with_commas()} km" }
}

// As in "Scale about 1:25,300,000, true along 28.2°N and 44.8°N".
pub fn note(view: View) -> Text {
  where_true = match view.projection.contact {
    :cylinder(parallel) if parallel == 0.0 => "along the equator"
    :cylinder(parallel) => "along {latitude(parallel)} and {latitude(-parallel)}"
    :cone(low, high) if low == high => "along {latitude(low)}"
    :cone(low, high) => "along {latitude(low)} and {latitude(high)}"
    :plane(lat) if lat == 90.0 => "at the North Pole"
    :plane(lat) if lat == -90.0 => "at the South Pole"
    :plane(lat) => "at {latitude(lat)} {angle(:meridian, view.projection.meridian)}"
  }

  "Scale about 1:{three_digits(page.nearest(life_size / view.dots_per_radius)).with_commas()}, true {where_true}"
}

fn three_digits(number: Int) -> Int {
  var unit = 1
  while number / unit >= 1000 { unit *= 10 }
  (number + unit / 2) / unit * unit
}

fn latitude(degrees: F64) -> Text { angle(:parallel, degrees) }

fn angle(kind: Kind, degrees: F64) -> Text {
  size = degrees.abs().round_to(1)
  if size == 0.0 or size == 180.0 {
    "{size}°"
  } else {
    "{size}°{grid.compass_point(kind, degrees > 0.0)}"
  }
}
