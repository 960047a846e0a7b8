// The wax of a comb: its cells, which of them touch, and the paths that the bees push honey along.
import ./hex { Hex }

// Cells are numbered path by path, each path from its inner end to the rim.
pub type Cell = Size

// A path is the cells `from..to`. New honey comes in by its gate, just outside the rim.
pub data Path { from: Cell, to: Cell, gate: Hex } where from < to

pub type Frame {
  pub readonly places: List<Hex>,
  pub readonly paths: List<Path>,
  pub readonly neighbors: List<List<Cell>>,
}
  claim covers_each_cell_once(@paths, @places.size)
  claim every path in @paths { leads_inward(path, @places) }
  claim @neighbors.size == @places.size
  claim every cell in 0..@places.size {
    every other in @neighbors[cell] { other < @places.size }
  }
  claim every cell in 0..@places.size {
    every other in 0..@places.size {
      @neighbors[cell].has(other) == @places[cell].is_one_step_from(@places[other])
    }
  }

fn covers_each_cell_once(paths: [Path], cell_count: Size) -> Bool {
  paths.size > 0
    and paths[0].from == 0
    and paths[paths.size - 1].to == cell_count
    and every at in 1..paths.size { paths[at].from == paths[at - 1].to }
}

// Each step along a path is to a cell that touches, and that's no further from the center.
fn leads_inward(path: Path, places: [Hex]) -> Bool {
  path.to <= places.size and every cell in path.from + 1..path.to {
    places[cell].touches(places[cell - 1]) and places[cell - 1].ring() <= places[cell].ring()
  }
}

// A path as it's laid out, before its cells are numbered.
pub data Route { places: List<Hex>, gate: Hex }

// Returns none unless every route has a cell, and leads inward without a gap.
pub fn Frame.of(routes: [Route]) -> Frame? {
  var places = List<Hex>(), paths = List<Path>()
  for route in routes {
    if route.places.is_empty() { return none }
    paths.push(Path { from: places.size, to: places.size + route.places.size, gate: route.gate })
    places.extend(route.places)
  }

  if not covers_each_cell_once(paths, places.size) { return none }
  if not paths.all(path => leads_inward(path, places)) { return none }
  neighbors = places.map(place => cells_touching(place, places))
  Frame { places, paths, neighbors }
}

fn cells_touching(place: Hex, places: [Hex]) -> List<Cell> {
  claim every cell in result { cell < places.size }
  claim every cell in 0..places.size { result.has(cell) == place.is_one_step_from(places[cell]) }

  var found = List<Cell>()
  for cell, other in places {
    if place.touches(other) { found.push(cell) }
  }

  found
}

// How many rings of cells surround the queen.
pub fn Frame.radius(self) -> Int { @places.map(place => place.ring()).max() else 0 }
