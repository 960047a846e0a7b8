// Places on a grid of hexagons that stand on their points, with the queen's cell at the origin.

// `q` counts cells to the east, and `r` counts them to the southeast.
pub data Hex { q: Int, r: Int }

// The six steps to a neighbor, clockwise from the east.
const steps: List<Hex> = [
  Hex { q: 1, r: 0 },
  Hex { q: 0, r: 1 },
  Hex { q: -1, r: 1 },
  Hex { q: -1, r: 0 },
  Hex { q: 0, r: -1 },
  Hex { q: 1, r: -1 },
]

// The place that's `along` cells clockwise from one of a ring's six corners.
pub fn on_ring(ring: Int, corner: Int, along: Int) -> Hex {
  outward = steps[corner.floor_mod(6)]
  sideways = steps[(corner + 2).floor_mod(6)]
  Hex { q: outward.q * ring + sideways.q * along, r: outward.r * ring + sideways.r * along }
}

// How many steps this is from the center.
pub fn Hex.ring(self) -> Int {
  claim result == max(max(@q.abs(), @r.abs()), (@q + @r).abs())

  (@q.abs() + @r.abs() + (@q + @r).abs()) / 2
}

pub spec fn Hex.is_one_step_from(self, other: Hex) -> Bool {
  (across, down) = (other.q - @q, other.r - @r)
  across.abs() + down.abs() + (across + down).abs() == 2
}

// Whether the two cells share a wall.
pub fn Hex.touches(self, other: Hex) -> Bool {
  claim result == @is_one_step_from(other)

  match other.r - @r {
    -1 => other.q == @q or other.q == @q + 1
    0 => other.q == @q - 1 or other.q == @q + 1
    1 => other.q == @q - 1 or other.q == @q
    else => false
  }
}

// The cell behind one of the six walls, which are counted clockwise from the east.
pub fn Hex.neighbor(self, wall: Int) -> Hex { Hex { q: @q + steps[wall].q, r: @r + steps[wall].r } }
