// Where things go in a drawing of a comb. The queen's cell is at the origin.
import math { tau }
import ./frame { Cell, Frame, Path }
import ./hex { Hex }

// From a cell's center to one of its corners.
pub const cell_radius = 30.0
const cell_width = cell_radius * 3.0.sqrt()
const row_height = cell_radius * 1.5

// The size of a drop as a bee holds it at a gate.
pub const carried_scale = 0.38

pub data Point { x: F64, y: F64 }

pub fn Point.pair(self) -> Text { "{@x.to_fixed(1)} {@y.to_fixed(1)}" }
pub fn Point.translation(self) -> Text { "translate({@pair()})" }

// The point that's `share` of the way to `other`.
pub fn Point.toward(self, other: Point, share: F64) -> Point {
  Point { x: @x + (other.x - @x) * share, y: @y + (other.y - @y) * share }
}

pub fn Point.distance(self, other: Point) -> F64 { (other.x - @x).hypot(other.y - @y) }

pub fn Point.degrees_to(self, other: Point) -> F64 {
  (other.y - @y).atan2(other.x - @x) * 360.0 / tau
}

pub fn center(place: Hex) -> Point {
  Point { x: cell_width * (F64(place.q) + F64(place.r) / 2.0), y: row_height * F64(place.r) }
}

// Wall `n` of a hexagon runs clockwise from its corner `n` to the next.
fn corner(middle: Point, radius: F64, number: Int) -> Point {
  angle = (F64(number) - 0.5) * tau / 6.0
  Point { x: middle.x + radius * angle.cos(), y: middle.y + radius * angle.sin() }
}

// A hexagon around the origin. `rounding` is the share of each wall that curves into a corner.
pub fn hexagon(radius: F64, rounding: F64) -> Text {
  origin = Point { x: 0.0, y: 0.0 }
  corners = List.filled_by(6, number => {
    tip = corner(origin, radius, number)
    before = tip.toward(corner(origin, radius, number - 1), rounding)
    after = tip.toward(corner(origin, radius, number + 1), rounding)
    "{before.pair()} Q {tip.pair()} {after.pair()}"
  })

  "M {corners.join(" L ")} Z"
}

// The walls that part these cells from all others.
pub fn outline(frame: Frame, cells: [Cell]) -> Text {
  places = cells.map(cell => frame.places[cell])
  var walls = List<Text>()
  for place in places {
    for wall in 0..6 {
      if places.has(place.neighbor(wall)) { continue }
      from = corner(center(place), cell_radius, wall)
      to = corner(center(place), cell_radius, wall + 1)
      walls.push("M {from.pair()} L {to.pair()}")
    }
  }

  walls.join(" ")
}

// Lines that join each of these cells to those of them that it touches.
pub fn links(frame: Frame, cells: [Cell]) -> Text {
  var lines = List<Text>()
  for cell in cells {
    for other in frame.neighbors[cell] {
      if other < cell or not cells.has(other) { continue }
      lines.push("M {center(frame.places[cell]).pair()} L {center(frame.places[other]).pair()}")
    }
  }

  lines.join(" ")
}

// The cell of a patch that's nearest to the rest, where its size is written.
pub fn heart_of(frame: Frame, patch: [Cell]) -> Cell {
  points = patch.map(cell => center(frame.places[cell]))
  patch.min_by(cell => points.sum(point => point.distance(center(frame.places[cell]))))
    else panic("a patch has a cell")
}

// The centers of a path's cells, from its inner end to the rim, and then its gate.
pub fn stops(frame: Frame, path: Path) -> List<Point> {
  frame.places[path.from..path.to].map(center) + [center(path.gate)]
}

// Where a path's track ends: past the middle of its inner cell, and clear of that cell's number.
pub fn track_end(frame: Frame, path: Path) -> Point {
  points = stops(frame, path)
  points[0].toward(points[1], -0.37)
}

// How far the middle of the rim is outside the outer cells' walls.
pub const wall_to_rim = 5.0

// A line from a path's bee, or else from the rim, through each of its cells, to its end.
pub fn track(frame: Frame, path: Path, has_bee: Bool) -> Text {
  var points = stops(frame, path).reversed() + [track_end(frame, path)]
  if not has_bee {
    points[0] = points[1].toward(points[0], 0.5 + wall_to_rim / cell_width)
  }

  "M {points.map(point => point.pair()).join(" L ")}"
}

// How many rings of margin a picture needs for its rim alone, or for the bees at the gates too.
pub const room_for_rim = 0.2
pub const room_for_bees = 0.8

// The far corner of a box that holds the comb, and `margin` more rings around it.
pub fn reach(frame: Frame, margin: F64) -> Point {
  rings = F64(frame.radius()) + margin
  Point { x: rings * cell_width + cell_radius, y: rings * row_height + cell_radius }
}

pub fn view_box(frame: Frame, margin: F64) -> Text {
  far = reach(frame, margin)
  "{Point { x: -far.x, y: -far.y }.pair()} {Point { x: far.x * 2.0, y: far.y * 2.0 }.pair()}"
}

pub type Direction = left | right | up | down

// Where an arrow key leads from a cell. It hops over the queen, and stops at the rim.
pub fn cell_toward(frame: Frame, from: Cell, direction: Direction) -> Cell {
  here = frame.places[from]
  ahead = frame.places.filter(place => match direction {
    :left => place.r == here.r and place.q < here.q
    :right => place.r == here.r and place.q > here.q
    :up => place.r == here.r - 1
    :down => place.r == here.r + 1
  })

  // Of two cells that are equally near, the one in the middle keeps a run of presses upright.
  nearest = ahead.min_by(place => ((column(place) - column(here)).abs(), column(place).abs()))
  frame.places.find(nearest else here) else panic("that place is in the frame")
}

// How many half cells a place is to the east of the queen.
fn column(place: Hex) -> Int { 2 * place.q + place.r }

// Says where a cell is, for someone who can't see the comb.
pub fn address(frame: Frame, cell: Cell) -> Text {
  here = frame.places[cell]
  before = frame.places.count(place => place.r == here.r and place.q < here.q)
  "row {here.r + frame.radius() + 1}, cell {before + 1}"
}
