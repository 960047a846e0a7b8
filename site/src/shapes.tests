import ./frame { Frame, Route }
import ./hex { Hex }

test "every shape fills its hexagon, with each place once and the center left for the queen" {
  for shape in Shape.all {
    frame = shape.frame()
    radius = frame.radius()
    expect frame.places.size == 3 * radius * (radius + 1)
    expect Set.of(frame.places).size == frame.places.size
    expect frame.places.all(place => place.ring() >= 1)
  }
}

test "every path ends at the rim, beside a gate of its own" {
  for shape in Shape.all {
    frame = shape.frame()
    expect Set.of(frame.paths.map(path => path.gate)).size == frame.paths.size
    for path in frame.paths {
      expect path.gate.ring() == frame.radius() + 1
      expect path.gate.touches(frame.places[path.to - 1])
    }
  }
}

fn path_lengths(shape: Shape) -> List<Int> { shape.frame().paths.map(path => path.to - path.from) }

test path_lengths {
  :small_star  => [2, 1, 2, 1, 2, 1, 2, 1, 2, 1, 2, 1]
  :small_snail => [18]
  :wheel       => [6, 6, 6, 6, 6, 6]
  :triskele    => [12, 12, 12]
}

test "a route that's empty, has a gap or leads outward makes no frame" {
  (inner, middle, outer) = (Hex { q: 1, r: 0 }, Hex { q: 2, r: 0 }, Hex { q: 3, r: 0 })
  gate = Hex { q: 4, r: 0 }
  expect Frame.of([Route { places: [inner, middle, outer], gate }]) is not none
  expect Frame.of([Route { places: [], gate }]) is none
  expect Frame.of([Route { places: [inner, outer], gate }]) is none
  expect Frame.of([Route { places: [outer, middle, inner], gate }]) is none
}
