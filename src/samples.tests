// Short ways to write shapes in tests.
import random
import ./choice
import ./features { Feature, Line, Outline, Ring, Shape }
import ./projection { Keep }
import ./region { Region }
import ./sphere { Position }
import ./view { Framing, View }

pub fn path(degrees: [(Int, Int)]) -> List<Position> {
  degrees.map(((lon, lat)) => Position { lon: F64(lon), lat: F64(lat) })
}

pub fn ring(degrees: [(Int, Int)]) -> Ring {
  features.ring_through(path(degrees)) else panic("a sample ring has three corners")
}

pub fn place(lon: Int, lat: Int) -> Shape { :place(path([(lon, lat)])[0]) }
pub fn route(degrees: [(Int, Int)]) -> Shape { :route(path(degrees)) }
pub fn land(degrees: [(Int, Int)]) -> Shape { :outline(Outline { shore: ring(degrees) }) }
pub fn feature(shapes: [Shape]) -> Feature { Feature { shapes } }

// Any region with whole degrees for its edges.
pub fn any_region(edit rng: random.Rng) -> Region {
  south = rng.between(-90, 89)
  reach = [3, 30, 180, 360][rng.below(4)]
  Region {
    west: F64(rng.between(-180, 180)),
    width: F64(rng.between(1, reach)),
    south: F64(south),
    north: F64(min(south + rng.between(1, reach), 90)),
  }
}

pub fn region_at(edges: Str) -> Region { region.parse(edges) else panic("that's a region") }

pub fn view_for(shown: Region, keep: Keep, framing: Framing = :exact) -> View {
  View(choice.choose(shown, keep), shown, framing, :a4)
}

pub fn view_of(edges: Str, keep: Keep = :area) -> View { view_for(region_at(edges), keep) }
