// Chooses a projection for a region, along the lines of Snyder's rules. The region's extent and
// latitude decide the family, and the teacher decides which of its two members is used.
import ./projection { Contact, Keep, Projection }
import ./region { Region }

pub table Setting | description: Str {
  tropical_band   | "a wide region near the equator"
  polar_cap       | "a region around a pole"
  vast            | "a region wider than a hemisphere"
  temperate_band  | "a wide region in the middle latitudes"
  compact         | "a region within one hemisphere"
}

pub fn setting_of(region: Region) -> Setting {
  latitude = region.middle_lat().abs()
  is_wide = region.width * latitude.to_radians().cos() > 1.25 * region.height()
  is_on_one_side = region.south >= 0.0 or region.north <= 0.0
  if is_wide and latitude < 15.0 and region.height() <= 90.0 { return :tropical_band }
  if is_on_one_side and (region.width > 180.0 or (is_wide and latitude >= 70.0)) {
    return :polar_cap
  }

  if not fits_one_view(region) { return :vast }

  // A cone tears the pole open, so it doesn't suit a region that comes close to one.
  is_clear_of_poles = -85.0 < region.south and region.north < 85.0
  if is_wide and is_on_one_side and is_clear_of_poles { :temperate_band } else { :compact }
}

// Returns true if none of the region is beyond the horizon, as seen from above its middle.
fn fits_one_view(region: Region) -> Bool {
  middle = region.place(0.5, 0.5)
  region.width <= 180.0
    and [0.0, 1.0].all(up => middle.angle_to(region.place(0.0, up)) < 90.0 + 1e-9)
}

pub fn choose(region: Region, keep: Keep) -> Projection {
  claim if keep == :area {
    result.method is :cylindrical_equal_area | :albers | :lambert_azimuthal
  }

  claim if keep == :shape { result.method is :mercator | :lambert_conic | :stereographic }

  // A cone's scale is most even if it's true a sixth of the way in from each edge.
  inset = region.height() / 6.0
  contact: Contact = match setting_of(region) {
    :tropical_band | :vast => :cylinder(true_parallel(region, keep))
    :temperate_band => :cone((region.south + inset).round_to(1), (region.north - inset).round_to(1))
    :polar_cap => :plane(region.middle_lat().sign() * 90.0)
    :compact => :plane(region.middle_lat())
  }

  Projection(keep, contact, region.middle_lon())
}

// Returns a parallel in the region. On an equal-area cylinder it shares the distortion between the
// tropics and the middle latitudes, and is 35° for the world. On Mercator it only sets the scale.
fn true_parallel(region: Region, keep: Keep) -> F64 {
  nearest = max(max(region.south, -region.north), 0.0)
  farthest = min(max(-region.south, region.north), 50.0)
  if keep == :shape and nearest == 0.0 { return 0.0 }
  (nearest + 0.7 * (farthest - nearest)).round_to(1)
}
