// The patterns of paths that a comb can have.
import ./frame { Frame, Route }
import ./hex { Hex, on_ring }

pub type Shape = small_star | small_wheel | small_snail | star | wheel | triskele | great_star

pub fn Shape.frame(self) -> Frame {
  routes = match self {
    :small_star => straight_routes(2)
    :small_wheel => spiral_routes(2, 6)
    :small_snail => spiral_routes(2, 1)
    :star => straight_routes(3)
    :wheel => spiral_routes(3, 6)
    :triskele => spiral_routes(3, 3)
    :great_star => straight_routes(4)
  }

  Frame.of(routes) else panic("every shape's paths lead inward")
}

// Six spokes, each with shorter paths that run beside it.
fn straight_routes(radius: Int) -> List<Route> {
  var routes = List<Route>()
  for corner in 0..6 {
    for along in 0..radius {
      places = List.filled_by(radius - along, step => on_ring(along + 1 + step, corner, along))
      routes.push(Route { places, gate: on_ring(radius + 1, corner, along) })
    }
  }

  routes
}

fn spiral_routes(radius: Int, arms: Int) -> List<Route> {
  sides = 6 / arms
  List.filled_by(arms, arm => spiral_arm(radius, arm * sides, sides))
}

// An arm runs clockwise along `sides` sides of each ring, and then steps out to the next.
fn spiral_arm(radius: Int, first_corner: Int, sides: Int) -> Route {
  var places = List<Hex>(), corner = first_corner, along = 0
  for ring in 1..=radius {
    for step in 0..ring * sides {
      if step > 0 { along += 1 }
      if along == ring { (corner, along) = (corner + 1, 0) }
      places.push(on_ring(ring, corner, along))
    }

    along += 1
  }

  Route { places, gate: on_ring(radius + 1, corner, along) }
}
