// Chooses a projection for a region, along the lines of Snyder's rules. The region's extent and
// latitude decide the family, and the teacher decides which of its two members is used. Or she
// names the projection, and only its center and its true parallels are left to choose.
import ./projection { Contact, Family, Keep, Method, Projection, mercator_limit }
import ./region { Region }

pub table Setting | family: Family | description: Str {
  tropical_band   | :cylindrical   | "a wide region near the equator"
  polar_cap       | :azimuthal     | "a region around a pole"
  vast            | :cylindrical   | "a region wider than a hemisphere"
  temperate_band  | :conic         | "a wide region in the middle latitudes"
  compact         | :azimuthal     | "a region within one hemisphere"
}

pub fn setting_of(region: Region) -> Setting {
  latitude = region.middle_lat().abs()
  is_wide = region.width * latitude.to_radians().cos() > 1.25 * region.height()
  if is_wide and latitude < 15.0 and region.height() <= 90.0 { return :tropical_band }
  if is_on_one_side(region) and (region.width > 180.0 or (is_wide and latitude >= 70.0)) {
    return :polar_cap
  }

  if region.width > 180.0 or not fits_one_view(region) { return :vast }
  if is_wide and is_on_one_side(region) and is_clear_of_poles(region) {
    :temperate_band
  } else {
    :compact
  }
}

fn is_on_one_side(region: Region) -> Bool { region.south >= 0.0 or region.north <= 0.0 }

// A cone tears the pole open, so it doesn't suit a region that reaches this latitude.
const cone_limit = 85.0

fn is_clear_of_poles(region: Region) -> Bool {
  -cone_limit < region.south and region.north < cone_limit
}

// Returns true if none of the region is beyond the horizon, as seen from above its middle. A side
// that runs from pole to pole has both of its ends on the horizon, so its own middle counts too.
fn fits_one_view(region: Region) -> Bool {
  middle = region.place(0.5, 0.5)
  [0.0, 0.5, 1.0].all(up => middle.angle_to(region.place(0.0, up)) < 90.0 + 1e-9)
}

pub fn choose(region: Region, keep: Keep) -> Projection {
  claim if keep == :area {
    result.method is :cylindrical_equal_area | :albers | :lambert_azimuthal
  }

  claim if keep == :shape { result.method is :mercator | :lambert_conic | :stereographic }

  centered_on(region, setting_of(region).family, keep)
}

// What's wrong with a region, for a projection that doesn't suit it.
pub table Misfit  | description: Str {
  crosses_equator | "crosses the equator"
  reaches_85      | "reaches 85°"
  beyond_horizon  | "goes beyond the map's horizon"
  all_beyond_85   | "has no part short of 85°"
}

pub data Unsuitable { method: Method, misfit: Misfit }

pub fn named(region: Region, method: Method) -> Projection {
  claim if succeeds { result.method == method }
  claim every keep: Keep {
    if choose(region, keep) returns automatic and automatic.method == method {
      succeeds and identical(result, automatic)
    }
  }

  claim if method == :cylindrical_equal_area { succeeds }
  claim if method is :albers | :lambert_conic {
    succeeds
      == ((region.south >= 0.0 or region.north <= 0.0)
        and region.south > -85.0
        and region.north < 85.0)
  }

  // The family that would have been chosen always suits.
  if method.family != setting_of(region).family and misfit_of(region, method) is some(misfit) {
    fail Unsuitable { method, misfit }
  }

  centered_on(region, method.family, method.keeps)
}

fn misfit_of(region: Region, method: Method) -> Misfit? {
  match method.family {
    :conic if not is_on_one_side(region) => :crosses_equator
    :conic if not is_clear_of_poles(region) => :reaches_85
    :azimuthal if not fits_one_view(region) => :beyond_horizon
    :cylindrical if method == :mercator and degrees_from_equator(region) >= mercator_limit =>
      :all_beyond_85
    else => none
  }
}

fn degrees_from_equator(region: Region) -> F64 { max(max(region.south, -region.north), 0.0) }

fn centered_on(region: Region, family: Family, keep: Keep) -> Projection {
  contact: Contact = match family {
    :cylindrical => :cylinder(true_parallel(region, keep))
    :conic => cone_for(region)
    :azimuthal if setting_of(region) == :polar_cap => :plane(region.middle_lat().sign() * 90.0)
    :azimuthal => :plane(region.middle_lat())
  }

  Projection(keep, contact, region.middle_lon())
}

// A cone's scale is most even if it's true a sixth of the way in from each edge.
fn cone_for(region: Region) -> Contact {
  inset = region.height() / 6.0
  (low, high) = ((region.south + inset).round_to(1), (region.north - inset).round_to(1))
  if low != 0.0 or high != 0.0 { return :cone(low, high) }

  // One that met the globe only at the equator would be a cylinder.
  if region.south < 0.0 { :cone(-0.1, 0.0) } else { :cone(0.0, 0.1) }
}

// How far the true parallel is across the region, going away from the equator. On an equal-area
// cylinder that shares the distortion between the region's edges. On Mercator it only sets the
// scale.
const poleward_share = 0.7

// A cylinder that met the globe at a pole would have no width.
const highest_true_parallel = 89.9

// Returns a parallel in the region.
fn true_parallel(region: Region, keep: Keep) -> F64 {
  nearest = degrees_from_equator(region)
  farthest =
    min(max(-region.south, region.north), highest_that_counts(keep, has_equator: nearest == 0.0))
  min((nearest + poleward_share * (farthest - nearest)).round_to(1), highest_true_parallel)
}

// The part of a region that's beyond this latitude has no say in where the scale is true. So from
// the equator, Mercator is true along the equator itself, and an equal-area cylinder favors the
// tropics and the middle latitudes, which gives 35° for the world.
table highest_that_counts(keep: Keep, has_equator: Bool) -> F64 {
  :shape | true  => 0.0
  :shape | false => mercator_limit
  :area  | true  => 50.0
  :area  | false => 90.0
}
