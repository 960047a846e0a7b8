// Lemmas for game.stet.
part of game

// A harvest that follows the rules keeps the claims on Game.
proof fn one_more_harvest(before: Game, comb: Comb, harvests: [Harvest], cell: Cell) {
  require before.position().allows(cell)
  require identical(comb, before.position().after(cell).comb)
  require harvests == before.harvests + [Harvest { cell, batch: before.position().yield_at(cell) }]
  claim identical(
    before.puzzle.start().after_all(cells_of(harvests)),
    some(position_of(before.puzzle, comb, harvests)),
  )
  claim identical(position_of(before.puzzle, comb, harvests), before.position().after(cell))
  claim every month in 0..harvests.size { is_true_harvest(before.puzzle, harvests, month) }

  prove cells_of(harvests) == cells_of(before.harvests) + [cell]

  carries_on(before.puzzle.start(), cells_of(before.harvests), [cell])
  one_order_fewer(before.puzzle.orders, before.harvests, harvests[before.harvests.size])
}

proof fn one_order_fewer(orders: [Batch], harvests: [Harvest], latest: Harvest) {
  claim unfilled(orders, harvests + [latest])
    == unfilled(orders, harvests).filter(order => order != latest.batch)

  if orders.size > 0 { one_order_fewer(orders[..orders.size - 1], harvests, latest) }
}

// What the patches yield is just what the cells do.
proof fn every_yield(here: Position, patches: [List<Cell>], batches: [Batch]) {
  require every patch in patches { patch.size > 0 and here.comb.is_patch(patch, patch[0]) }
  require every cell in 0..here.comb.cells.size {
    any patch in patches { patch.has(cell) }
  }

  require batches.size == patches.size
  require every at, patch in patches { batches[at] == here.comb.batch_of(patch) }
  claim every cell in 0..here.comb.cells.size { batches.has(here.yield_at(cell)) }
  claim every batch in batches {
    any cell in 0..here.comb.cells.size { here.yield_at(cell) == batch }
  }

  prove every at, patch in patches {
    every cell in patch {
      cell < here.comb.cells.size and here.yield_at(cell) == batches[at]
    }
  } by {
    same_harvest(here.comb, patch, cell, :clover)
  }
}
