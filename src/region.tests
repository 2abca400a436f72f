import ./features { Shape }
import ./samples { feature, land, place, route }

// Returns west, width, south and north, to a tenth of a degree.
fn extent_of(shapes: [Shape]) -> Text {
  found = around([feature(shapes)])
  [found.west, found.width, found.south, found.north].map(n => "{n.round_to(1) + 0.0}").join(" ")
}

test "a region is read as west, south, east and north" {
  expect parse("-10, 35, 40.5, 70") == Region { west: -10.0, width: 50.5, south: 35.0, north: 70.0 }
  expect parse("170,-25,-170,-10") == parse("170,-25,190,-10")
  expect parse("-180,-90,180,90") == world and parse("world") == world
  expect parse(each("", "1,2,3", "0,0,0,9", "0,9,9,0", "0,0,9,91", "-200,0,200,9", "a,0,9,9"))
    is none
}

test "places on both sides of the date line make a narrow region" {
  expect extent_of([place(178, -18), place(-172, -14), place(175, -37)]) == "175 13 -37 -14"
}

test "the region has room for a route's bend" {
  expect extent_of([route([(-45, 45), (45, 45)])]) == "-45 90 45 54.7"
  expect extent_of([route([(135, -45), (-135, -45)])]) == "135 90 -54.7 -45"
}

test "an outline round a pole takes in the pole" {
  expect extent_of([land([(0, -70), (120, -70), (-120, -70)])]) == "-180 360 -90 -70"
  expect extent_of([land([(0, 70), (120, 70), (-120, 70)])]) == "-180 360 70 90"
  expect extent_of([land([(99, 90), (0, 60), (40, 60)])]) == "0 40 60 90"
}

test "an outline can take in both poles" {
  strip = land([(10, 0), (180, 70), (-10, 0), (180, -70)])
  expect extent_of([strip]) == "-180 360 -90 90"
}

test "an outline that halves the globe gets the world" {
  expect extent_of([land([(0, 0), (120, 0), (-120, 0)])]) == "-180 360 -90 90"
  expect extent_of([land([(-180, -90), (0, -90), (0, 90), (-180, 90)])]) == "-180 360 -90 90"
}

test "a band is taken in, even as a lake outside its shore" {
  shore = samples.ring([(0, 0), (10, 0), (0, 10)])
  band = samples.ring([(0, 30), (360, 30), (360, 40), (0, 40)])
  expect extent_of([:outline(Outline { shore, holes: [band] })]) == "-180 360 0 40"
}

test "one place gets some surroundings, and nothing at all gets the world" {
  expect extent_of([place(10, 50)]) == "5 10 45 55"
  expect extent_of([place(10, 90)]) == "-185 360 85 90"
  expect around([]) == world
}
