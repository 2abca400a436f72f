// Short ways to write shapes in tests.
import ./features { Feature, Line, Outline, Ring, Shape }
import ./sphere { Position }

pub fn path(degrees: [(Int, Int)]) -> List<Position> {
  degrees.map(((lon, lat)) => Position { lon: F64(lon), lat: F64(lat) })
}

pub fn ring(degrees: [(Int, Int)]) -> Ring {
  features.ring_through(path(degrees)) else panic("a sample ring has three corners")
}

pub fn place(lon: Int, lat: Int) -> Shape { :place(path([(lon, lat)])[0]) }
pub fn route(degrees: [(Int, Int)]) -> Shape { :route(path(degrees)) }
pub fn land(degrees: [(Int, Int)]) -> Shape { :outline(Outline { shore: ring(degrees) }) }
pub fn feature(shapes: [Shape]) -> Feature { Feature { shapes } }
