// Lemmas for comb.stet.
part of comb

// Two patches that share a cell have all of their cells in common.
proof fn same_cells(comb: Comb, one: [Cell], start: Cell, other: [Cell], cell: Cell) {
  require comb.is_patch(one, start) and comb.is_patch(other, cell) and one.has(cell)
  claim every it: Cell { one.has(it) == other.has(it) }
  claim one.size == other.size

  prove every at in 0..one.size { other.has(one[at]) == other.has(start) } by {
    all_or_none(comb, one, start, other, cell, at)
  }

  prove every at in 0..other.size { one.has(other[at]) == one.has(cell) } by {
    all_or_none(comb, other, cell, one, start, at)
  }

  pigeonhole(one, it => it, other)
  pigeonhole(other, it => it, one)
}

// Each cell of `one` touches an earlier one, and no patch ends between two cells of one honey.
proof fn all_or_none(comb: Comb, one: [Cell], start: Cell, other: [Cell], cell: Cell, at: Size) {
  require comb.is_patch(one, start) and comb.is_patch(other, cell) and at < one.size
  decreases at
  claim other.has(one[at]) == other.has(start)

  prove every earlier in 0..at { other.has(one[earlier]) == other.has(start) } by {
    all_or_none(comb, one, start, other, cell, earlier)
  }
}

// `is_repacked` allows only one comb.
proof fn one_repacking(before: Comb, one: [Cell], other: [Cell], blossom: Honey, a: Comb, b: Comb) {
  require every it: Cell { one.has(it) == other.has(it) }
  require a.is_repacked(before, one, blossom) and b.is_repacked(before, other, blossom)
  claim identical(a, b)

  prove every path in before.frame.paths {
    a.cells[path.from..path.to] == b.cells[path.from..path.to]
  } by {
    filter_same(range_list(path.from, path.to), it => not one.has(it), it => not other.has(it))
    prove staying(before.cells, one, path.from, path.to)
      == staying(before.cells, other, path.from, path.to)
    prove is_path_repacked(a.cells, before.cells, path, one, blossom)
    prove is_path_repacked(b.cells, before.cells, path, other, blossom)
  }

  prove every cell in 0..a.cells.size { a.cells[cell] == b.cells[cell] } by {
    on_a_path(before.frame, cell, before.frame.paths.size - 1)
  }
}

proof fn on_a_path(frame: Frame, cell: Cell, last: Size) {
  require last < frame.paths.size and cell < frame.paths[last].to
  claim any path in frame.paths { path.from <= cell < path.to }

  if last > 0 and cell < frame.paths[last].from { on_a_path(frame, cell, last - 1) }
}
