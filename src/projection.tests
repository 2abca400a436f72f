fn Projection.at(self, lon: F64, lat: F64) -> Flat { @flatten(@chart(direction(lon, lat))) }

// Snyder measures y from a latitude of his choice on the central meridian.
fn matches(map: Projection, origin: F64, place: (F64, F64), expected: (F64, F64)) -> Bool {
  found = map.at(place.0, place.1)
  found.x.is_near(expected.0, 1e-6)
    and (found.y - map.at(map.meridian, origin).y).is_near(expected.1, 1e-6)
}

test "each formula gives the answer of Snyder's worked example" {
  expect matches(
    Projection(:area, :cylinder(30.0), -75.0),
    0.0,
    (80.0, 35.0),
    (2.3428242, 0.662309),
  )
  expect matches(
    Projection(:shape, :cylinder(0.0), -180.0),
    0.0,
    (-75.0, 35.0),
    (1.8325957, 0.6528366),
  )
  expect matches(
    Projection(:area, :cone(29.5, 45.5), -96.0),
    23.0,
    (-75.0, 35.0),
    (0.295272, 0.2416774),
  )
  expect matches(
    Projection(:shape, :cone(33.0, 45.0), -96.0),
    23.0,
    (-75.0, 35.0),
    (0.2966785, 0.2462112),
  )
  expect matches(
    Projection(:area, :plane(40.0), -100.0),
    40.0,
    (100.0, -20.0),
    (-4.2339303 / 3.0, 4.0257775 / 3.0),
  )
  expect matches(
    Projection(:shape, :plane(40.0), -100.0),
    40.0,
    (-75.0, 30.0),
    (0.3807224, -0.1263802),
  )
}

const contacts: List<Contact> = [
  :cylinder(0.0),
  :cylinder(35.0),
  :cone(20.0, 60.0),
  :cone(-50.0, -30.0),
  :cone(45.0, 45.0),
  :plane(90.0),
  :plane(-90.0),
  :plane(0.0),
  :plane(-35.0),
]

test "true area keeps every area, true shape keeps every circle round, and neither mirrors" {
  keep = each(Keep.all)
  map = Projection(keep, contacts[each(0..contacts.size)], 170.0)
  (low, high) = map.limits()
  for lon in -180..180 by 10 {
    for lat in -80..=80 by 10 {
      place = direction(F64(lon), F64(lat))
      if not (low <= map.chart(place).lat <= high) { continue }
      stretch = map.stretch_at(place)
      expect stretch.short > 0.0
      expect match keep {
        :area => (stretch.long * stretch.short).is_near(1.0, 1e-6)
        :shape => (stretch.long / stretch.short).is_near(1.0, 1e-6)
      }
    }
  }
}

test "the scale is true where the paper meets the globe" {
  contact = contacts[each(0..contacts.size)]
  map = Projection(each(Keep.all), contact, 10.0)
  latitudes = match contact {
    :cylinder(parallel) => [parallel, -parallel]
    :cone(low, high) => [low, high]
    :plane(lat) => [lat, lat]
  }

  for lat in latitudes {
    stretch = map.stretch_at(direction(10.0, lat))
    expect stretch.long.is_near(1.0, 1e-6) and stretch.short.is_near(1.0, 1e-6)
  }
}

test "an equal-area cylinder stretches the far north sideways" {
  stretch = Projection(:area, :cylinder(0.0), 0.0).stretch_at(direction(40.0, 60.0))
  expect stretch.long.is_near(2.0, 1e-6) and stretch.angle.is_near(0.0, 1e-4)
}
