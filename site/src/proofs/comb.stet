// Lemmas for comb.stet.
part of comb

proof fn joined_is_patch(comb: Comb, patch: [Cell], cell: Cell) {
  require patch.size > 0 and comb.is_patch(patch, patch[0]) and patch.has(cell)
  claim every it: Cell { comb.joined_to(cell).has(it) == patch.has(it) }
  claim comb.joined_to(cell).size == patch.size

  prove every other: List<Cell> {
    if other.size > 0 and comb.is_patch(other, other[0]) and other.has(cell) {
      every it: Cell { other.has(it) == patch.has(it) }
    }
  } by {
    same_cells(comb, patch, other, cell)
  }

  prove every it: Cell { comb.joined_to(cell).has(it) == comb.are_joined(cell, it) } by {
    is_listed(comb, cell, it)
  }

  same_size(comb.joined_to(cell), patch)
}

proof fn is_listed(comb: Comb, cell: Cell, other: Cell) {
  claim comb.joined_to(cell).has(other) == comb.are_joined(cell, other)

  if other < comb.cells.size { prove range_list(0, comb.cells.size)[other] == other }
}

proof fn same_size(one: [Cell], other: [Cell]) {
  require one.all_distinct(it => it) and other.all_distinct(it => it)
  require every it: Cell { one.has(it) == other.has(it) }
  claim one.size == other.size

  pigeonhole(one, it => it, other)
  pigeonhole(other, it => it, one)
}

// Two patches that share a cell have all of their cells in common.
proof fn same_cells(comb: Comb, one: [Cell], other: [Cell], shared: Cell) {
  require one.size > 0 and comb.is_patch(one, one[0]) and one.has(shared)
  require other.size > 0 and comb.is_patch(other, other[0]) and other.has(shared)
  claim every it: Cell { one.has(it) == other.has(it) }

  // Each cell of a patch touches an earlier one, and no patch ends between two cells of one honey.
  prove every at in 0..one.size { other.has(one[at]) == other.has(one[0]) }
  prove every at in 0..other.size { one.has(other[at]) == one.has(other[0]) }
}

// `is_repacked` allows only one comb.
proof fn one_repacking(before: Comb, one: [Cell], other: [Cell], blossom: Honey, a: Comb, b: Comb) {
  require every it: Cell { one.has(it) == other.has(it) }
  require a.is_repacked(before, one, blossom) and b.is_repacked(before, other, blossom)
  claim identical(a, b)

  prove every path in before.frame.paths {
    a.cells[path.from..path.to] == b.cells[path.from..path.to]
  } by {
    filter_same(range_list(path.from, path.to), it => not one.has(it), it => not other.has(it))
    prove staying(before.cells, one, path.from, path.to)
      == staying(before.cells, other, path.from, path.to)
  }

  prove every cell in 0..a.cells.size { a.cells[cell] == b.cells[cell] } by {
    on_a_path(before.frame, cell, before.frame.paths.size - 1)
  }
}

proof fn on_a_path(frame: Frame, cell: Cell, last: Size) {
  require last < frame.paths.size and cell < frame.paths[last].to
  claim any path in frame.paths { path.from <= cell < path.to }

  if last > 0 and cell < frame.paths[last].from { on_a_path(frame, cell, last - 1) }
}
