// A frame that's full of honey: its patches, and how the bees repack it when one is taken.
import ./frame { Cell, Frame, Path }
import ./honey { Batch, Honey }

part proofs/comb

// No cell is ever left empty.
pub type Comb { pub readonly frame: Frozen<Frame>, pub readonly cells: List<Honey> }
  claim @cells.size == @frame.places.size

// Returns none unless there's honey for each cell.
pub fn Comb.of(take frame: Frame, take cells: List<Honey>) -> Comb? {
  if cells.size != frame.places.size { return none }
  Comb { frame: Frozen.of(frame), cells }
}

spec fn Comb.are_touching(self, a: Cell, b: Cell) -> Bool {
  @frame.places[a].is_one_step_from(@frame.places[b])
}

// Whether `patch` lists exactly the cells that are joined to `start` by honey of its kind.
pub spec fn Comb.is_patch(self, patch: [Cell], start: Cell) -> Bool {
  patch.size > 0
    and patch[0] == start
    and start < @cells.size
    // It's pure.
    and every cell in patch { cell < @cells.size and @cells[cell] == @cells[start] }
    // No cell is counted twice.
    and every later in 0..patch.size {
      every earlier in 0..later { patch[earlier] != patch[later] }
    }
    // It's connected, since each cell touches one that's listed before it.
    and every later in 1..patch.size {
      any earlier in 0..later { @are_touching(patch[earlier], patch[later]) }
    }
    // It's whole, since it has every cell of its kind that touches it.
    and every cell in patch {
      every other in 0..@cells.size {
        if @are_touching(cell, other) and @cells[other] == @cells[start] { patch.has(other) }
      }
    }
}

spec fn Comb.are_joined(self, a: Cell, b: Int) -> Bool {
  opaque
  0 <= b < @cells.size and any patch: List<Cell> {
    patch.size > 0 and @is_patch(patch, patch[0]) and patch.has(a) and patch.has(b)
  }
}

// The patch that a cell is in, with nothing said about how to find it.
pub spec fn Comb.joined_to(self, cell: Cell) -> [Cell] {
  range_list(0, @cells.size).filter(other => @are_joined(cell, other))
}

pub fn Comb.patch_at(self, start: Cell) -> List<Cell> {
  require start < @cells.size
  claim @is_patch(result, start)
  claim never panics
  claim terminates

  var patch: List<Cell> = [start], searched = 0
  while searched < patch.size {
    decreases @cells.size - searched

    // No cell is listed twice, so the patch can't outgrow the comb.
    proof pigeonhole_in_range(patch, cell => cell, 0, @cells.size)
    for other in @frame.neighbors[patch[searched]] {
      if @cells[other] == @cells[start] and not patch.has(other) { patch.push(other) }
    }

    searched += 1
  }

  patch
}

// What a patch yields.
pub fn Comb.batch_of(self, patch: [Cell]) -> Batch {
  Batch { honey: @cells[patch[0]], measures: patch.size }
}

// Every patch, each starting from its lowest cell.
pub fn Comb.patches(self) -> List<List<Cell>> {
  claim every patch in result { patch.size > 0 and @is_patch(patch, patch[0]) }
  claim every cell in 0..@cells.size {
    any patch in result { patch.has(cell) }
  }

  var patches = List<List<Cell>>(), is_found = List.filled(@cells.size, false)
  for start in 0..@cells.size {
    invariant every cell in 0..@cells.size {
      if cell < start or is_found[cell] {
        any patch in patches { patch.has(cell) }
      }
    }

    if is_found[start] { continue }
    patch = @patch_at(start)
    for cell in patch { is_found[cell] = true }
    patches.push(patch)
  }

  patches
}

// The honey that stays in the cells `from..to` when `taken` are emptied, in its order.
spec fn staying(cells: [Honey], taken: [Cell], from: Cell, to: Cell) -> [Honey] {
  range_list(from, to).filter(cell => not taken.has(cell)).map(cell => cells[cell])
}

// Whether each path holds its old honey first, in the same order, and then only the blossom's.
pub spec fn Comb.is_repacked(self, before: Comb, taken: [Cell], blossom: Honey) -> Bool {
  identical(@frame, before.frame)
    and every path in @frame.paths { is_path_repacked(@cells, before.cells, path, taken, blossom) }
}

spec fn is_path_repacked(
  after: [Honey],
  before: [Honey],
  path: Path,
  taken: [Cell],
  blossom: Honey,
) -> Bool {
  kept = staying(before, taken, path.from, path.to)
  path.from + kept.size <= path.to <= after.size
    and after[path.from..path.from + kept.size] == kept
    and every cell in path.from + kept.size..path.to { after[cell] == blossom }
}

// The comb once `taken` have been emptied, the rest packed inward and the gaps filled.
pub fn Comb.repacked(self, taken: [Cell], blossom: Honey) -> Comb {
  claim result.is_repacked(self, taken, blossom)
  claim never panics
  claim terminates

  var cells = List<Honey>()
  for at, path in @frame.paths {
    invariant cells.size == if at == 0 { 0 } else { @frame.paths[at - 1].to }

    // Adding a path leaves the earlier ones as they were.
    invariant every done in @frame.paths[..at] {
      is_path_repacked(cells, @cells, done, taken, blossom)
    }

    kept = @kept_on(path, taken)
    cells.extend(kept)
    cells.grow_by(path.to - cells.size, blossom)
  }

  Comb { frame: @frame, cells }
}

fn Comb.kept_on(self, path: Path, taken: [Cell]) -> List<Honey> {
  require path.to <= @cells.size
  claim result == staying(@cells, taken, path.from, path.to)

  var kept = List<Honey>()
  for cell in path.from..path.to {
    if not taken.has(cell) { kept.push(@cells[cell]) }
  }

  kept
}

// A harvest never disturbs honey that lies further in than the first gap on its path.
pub proof fn inner_honey_stays(
  before: Comb,
  after: Comb,
  taken: [Cell],
  blossom: Honey,
  path: Path,
  gap: Cell,
) {
  require after.is_repacked(before, taken, blossom) and before.frame.paths.has(path)
  require path.from <= gap <= path.to and every cell in path.from..gap { not taken.has(cell) }
  claim after.cells[path.from..gap] == before.cells[path.from..gap]

  prove is_path_repacked(after.cells, before.cells, path, taken, blossom)
  prove range_list(path.from, path.to) == range_list(path.from, gap) + range_list(gap, path.to)
  prove staying(before.cells, taken, path.from, gap) == before.cells[path.from..gap]
  prove staying(before.cells, taken, path.from, path.to)
    == before.cells[path.from..gap] + staying(before.cells, taken, gap, path.to)
}

// It doesn't matter which of a patch's cells is chosen, or how the patch was found.
pub proof fn same_harvest(comb: Comb, patch: [Cell], cell: Cell, blossom: Honey) {
  require patch.size > 0 and comb.is_patch(patch, patch[0]) and patch.has(cell)
  claim comb.cells[cell] == comb.cells[patch[0]] and comb.joined_to(cell).size == patch.size
  claim identical(comb.repacked(comb.joined_to(cell), blossom), comb.repacked(patch, blossom))

  joined = comb.joined_to(cell)
  joined_is_patch(comb, patch, cell)
  one_repacking(
    comb,
    joined,
    patch,
    blossom,
    comb.repacked(joined, blossom),
    comb.repacked(patch, blossom),
  )
}
